// Takes a route round the diagram's other boxes.
//
// A grid with lines for every obstacle would be far too large, and most of them aren't in the way.
// So a leg only learns of an obstacle once its route has come near it, and the search is then
// repeated. More obstacles can only add to a route's cost, so a best route that comes near no new
// one is the best among them all.

part of router

// `plain` is the best route if there were no obstacles.
fn round_obstacles(
  take plain: Found,
  terrain: Terrain,
  legs: [Leg],
  obstacles: Obstacles,
) -> Found {
  proved require are_legs(legs) and is_untangled(plain.runs, terrain, legs)
  claim is_untangled(result.runs, terrain, legs)

  if obstacles.boxes.is_empty() { return plain }
  var known = List.filled(legs.size, Set<Size>())
  if not notice(edit known, plain.runs, legs, obstacles.boxes, terrain.margin - 1) { return plain }
  tidy = best_among(edit known, terrain, legs, obstacles, may_hug: false)
  if tidy.cost.toll == Toll {} { return tidy }

  // Running right beside a box is ugly, so it has to save more than some crowding.
  hugging = best_among(edit known, terrain, legs, obstacles, may_hug: true)
  if hugging.cost.toll < tidy.cost.toll { hugging } else { tidy }
}

// Searches until the route comes near no obstacle that its leg doesn't know of.
fn best_among(
  edit known: List<Set<Size>>,
  terrain: Terrain,
  legs: [Leg],
  obstacles: Obstacles,
  may_hug: Bool,
) -> Found {
  proved require are_legs(legs)
  claim is_untangled(result.runs, terrain, legs)

  loop {
    found = near_its_places(terrain, surrounded(legs, known, obstacles, terrain, may_hug))
    if not notice(edit known, found.runs, legs, obstacles.boxes, terrain.margin - 1) {
      return found
    }
  }
}

// Adds each obstacle that a leg comes within `reach` of to those that it knows, and returns
// whether any was new.
fn notice(
  edit known: List<Set<Size>>,
  runs: [Run],
  legs: [Leg],
  obstacles: [Rect],
  reach: Length,
) -> Bool {
  var leg: Size = 0, is_new = false
  for run in runs {
    if begins_leg(run, legs, leg + 1) { leg += 1 }
    area = run.segment.area()
    for i, obstacle in obstacles {
      if area.meets(obstacle.widened(reach)) and not known[leg].has(i) {
        known[leg].add(i)
        is_new = true
      }
    }
  }

  is_new
}

fn begins_leg(run: Run, legs: [Leg], leg: Int) -> Bool {
  run.is_hand_placed and legs.get(leg)?.pin?.line == run.line()
}

fn surrounded(
  legs: [Leg],
  known: [Set<Size>],
  obstacles: Obstacles,
  terrain: Terrain,
  may_hug: Bool,
) -> List<Leg> {
  List.filled_by(legs.size, i => {
    boxes = known[i].filter_map(n => obstacles.boxes.get(n))
    if boxes.is_empty() { return legs[i] }
    var around = Surroundings(terrain, boxes, obstacles, may_hug)
    around.survey(usual_lines(legs, i, terrain) + around.lines)
    aims: List<Port> = if i == legs.size - 1 { terrain.target.ports() } else { [] }
    Leg { ..legs[i], surroundings: around, aims }
  })
}

// Pays for what a route runs into or comes near, as it goes on from one step to this point.
fn Cost.pass(
  edit self,
  around: Surroundings,
  last: Step,
  heading: Side,
  to: Point,
  terrain: Terrain,
) {
  claim @crossing == old @crossing

  from = last.point.along(heading.axis)
  span = Span.between(from, to.along(heading.axis))
  (is_first, is_turn, back) = (last.previous is none, heading != last.heading, heading.opposite())
  around.with_track(to.line(heading.axis), track => {
    @toll.add(track, span, if is_first { none } else { from })
    @crowd(track.crowding(span, heading, terrain))

    // Each segment also pays at its two ends.
    if is_first or is_turn { @crowd(track.crowding_from(last.point, heading)) }
    at_the_end = track.crowding_from(to, back)
    if at_the_end > 0 and terrain.target.has_port(to, back) { @crowd(at_the_end) }
  })

  if is_turn {
    around.with_track(last.line(), track => {
      @crowd(track.crowding_from(last.point, last.heading.opposite()))
    })
  }
}

// Makes a step's cost include the least that's still to come, in place of what the last step's did.
// That's nothing at the target, so a whole route costs the same, but is found sooner (A*).
fn Cost.look_ahead(edit self, aims: [Port], last: Step, heading: Side, to: Point) {
  claim @crossing == old @crossing

  now = least_to_come(aims, to, heading)
  before = if last.is_start { (0, 0) } else { least_to_come(aims, last.point, last.heading) }
  @bends = counted(@bends, now.0 - before.0)
  @length = plus(@length, now.1 - before.1)
}

fn least_to_come(aims: [Port], from: Point, heading: Side) -> (Int, Int) {
  var least = aims.first()?.least_to_come(from, heading) else return (0, 0)
  for aim in aims[1..] { least = min(least, aim.least_to_come(from, heading)) }
  least
}

fn Cost.crowd(edit self, length: Int) { @crowding = plus(@crowding, length) }
