// What each step of a route adds to its cost.

part of router

// Extends the trail's last step straight on to this point.
fn step_to(
  trail: [Step],
  heading: Side,
  point: Point,
  leg: Leg,
  settings: Settings,
  terrain: Terrain,
) -> Step {
  require trail.size > 0
  claim result.point == point and result.heading == heading and result.previous == trail.size - 1
  claim result.leg == trail[trail.size - 1].leg and not result.is_start
  claim result.is_on_pin == (leg.pin?.line == result.line())
  claim result.cost.crossing >= trail[trail.size - 1].cost.crossing
  claim if Port { point: trail[trail.size - 1].point, side: heading }.faces(point) {
    (result.cost.crossing == trail[trail.size - 1].cost.crossing) == keeps_out(
      Segment { from: trail[trail.size - 1].point, to: point },
      terrain.source.box,
      terrain.target.box,
    )
  }

  last = trail[trail.size - 1]
  own = settings.of_leg(last.leg)
  line = point.line(heading.axis)
  span = Span.between(last.point.along(line.axis), point.along(line.axis))
  is_on_pin = leg.pin?.line == line
  is_new_segment = heading != last.heading or last.previous is none

  var cost = last.cost
  cost.crossing = plus(cost.crossing, terrain.crossing(line, span))
  if own.surroundings is some(around) {
    cost.pass(around, last, heading, point, terrain)
    cost.look_ahead(own.aims, last, heading, point)
  } else {
    cost.crowd(terrain.crowding(line, span, heading))
  }

  if last.is_start {
    cost.toll.strays =
      counted(cost.toll.strays, leg.places_to_touch().count(place => not place.meets(span)))
  }

  if settings.wariness != :blind and is_tangling(trail, point, settings.wariness) {
    cost.toll.loops = counted(cost.toll.loops)
  }

  if heading != last.heading { cost.bends = counted(cost.bends) }
  if settings.manner.runs_close() { (cost.toll.squeezes, cost.close_bends) = (0, cost.bends) }
  if is_new_segment {
    if is_on_pin {
      cost.join_pin(last, heading, leg, settings)
    } else {
      cost.leave_pin(last, leg, settings)
    }
  }

  if is_new_segment and (own.extra_lines.has(line) or terrain.is_spare(line)) {
    cost.unusual = counted(cost.unusual)
  }

  cost.length = plus(cost.length, span.length())
  if is_new_segment and not leg.lines.has(line) { cost.moved = counted(cost.moved) }
  if not terrain.middles.has(line) { cost.off_center = plus(cost.off_center, span.length()) }
  Step { point, heading, leg: last.leg, is_on_pin, cost, previous: trail.size - 1 }
}

// Pays for the part of the pin that's cut off by joining it after this step, and for first joining
// it beyond its place. Running along it backward loses all of it.
fn Cost.join_pin(edit self, step: Step, heading: Side, leg: Leg, settings: Settings) {
  claim @crossing == old @crossing

  extent = leg.pin?.extent else return
  span = extent.span
  lost = if heading == extent.heading { span.behind(step.point, heading) } else { span.length() }
  @lost_length = plus(@lost_length, lost)
  if settings.is_tethered and step.is_start {
    @from_place = plus(@from_place, extent.place().overshoot(step.point, heading))
  }
}

// If this step is on the pin, pays for the part that's cut off by leaving it here, and for stopping
// short of its place.
fn Cost.leave_pin(edit self, step: Step, leg: Leg, settings: Settings) {
  claim @crossing == old @crossing

  extent = leg.pin?.extent else return
  if not step.is_on_pin { return }
  back = step.heading.opposite()
  if step.heading == extent.heading {
    @lost_length = plus(@lost_length, extent.span.behind(step.point, back))
  }

  if settings.is_tethered {
    @from_place = plus(@from_place, extent.place().overshoot(step.point, back))
  }
}

// Pays for what a route runs into or comes near, as it goes on from one step to this point.
fn Cost.pass(
  edit self,
  around: Surroundings,
  last: Step,
  heading: Side,
  to: Point,
  terrain: Terrain,
) {
  claim @crossing == old @crossing

  from = last.point.along(heading.axis)
  span = Span.between(from, to.along(heading.axis))
  (is_first, is_turn, back) = (last.previous is none, heading != last.heading, heading.opposite())
  around.with_track(to.line(heading.axis), track => {
    @toll.add(track, span, if is_first { none } else { from })
    @crowd(track.crowding(span, heading, terrain))

    // Each segment also pays at its two ends.
    if is_first or is_turn { @crowd(track.crowding_from(last.point, heading)) }
    at_the_end = track.crowding_from(to, back)
    if at_the_end > 0 and terrain.target.has_port(to, back) { @crowd(at_the_end) }
  })

  if is_turn {
    around.with_track(last.line(), track => {
      @crowd(track.crowding_from(last.point, last.heading.opposite()))
    })
  }
}

fn Toll.add(edit self, track: Track, span: Span, paid: Coordinate?) {
  (inside, entries) = track.blockage(span, paid)
  @inside = plus(@inside, inside)
  @entries = counted(@entries, entries)
  @squeezes = counted(@squeezes, track.squeezes(span, paid))
}

// Makes a step's cost include the least that's still to come, in place of what the last step's did.
// That's nothing at the target, so a whole route costs the same, but is found sooner (A*).
fn Cost.look_ahead(edit self, aims: [Port], last: Step, heading: Side, to: Point) {
  claim @crossing == old @crossing

  now = least_to_come(aims, to, heading)
  before = if last.is_start { (0, 0) } else { least_to_come(aims, last.point, last.heading) }
  @bends = counted(@bends, now.0 - before.0)
  @length = plus(@length, now.1 - before.1)
}

fn least_to_come(aims: [Port], from: Point, heading: Side) -> (Int, Int) {
  var least = aims.first()?.least_to_come(from, heading) else return (0, 0)
  for aim in aims[1..] { least = min(least, aim.least_to_come(from, heading)) }
  least
}

fn Cost.crowd(edit self, length: Int) { @crowding = plus(@crowding, length) }

// What a route would have cost the search.
fn Problem.cost_of(self, runs: [Run]) -> Cost {
  require runs.size > 0

  var step = Step {
    point: runs[0].segment.from,
    heading: runs[0].segment.heading(),
    is_start: true,
  }

  for run in runs {
    if begins_leg(run, @legs, step.leg + 1)
        and arrival(step, @legs[step.leg], @settings, run.line()) is some(start) {
      step = start
    }

    (heading, to) = (run.segment.heading(), run.segment.to)
    step = step_to([step], heading, to, @legs[step.leg], @settings, @terrain)
  }

  var cost = step.cost
  cost.leave_pin(step, @legs[step.leg], @settings)
  cost
}
