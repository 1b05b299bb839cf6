// Why the untangling finds a route whenever the terrain has a course: the trail has every corner of
// that course, and some tail of it is always in the queue.

part of router

// The trail has every step that a clear route could make.
spec fn is_complete(trail: [Step], terrain: Terrain, legs: [Leg]) -> Bool {
  has_ports(trail, terrain)
    and (every leg in 0..legs.size { has_whole_leg(trail, leg, terrain, legs) })
    and has_arrivals(trail, trail, legs)
}

spec fn has_ports(steps: [Step], terrain: Terrain) -> Bool {
  every side: Side {
    if terrain.source.allows(side) {
      steps.has(Step { point: terrain.source.port(side).point, heading: side, is_start: true })
    }
  }
}

// From each of the leg's good steps, it has gone on to every line that's clear ahead.
spec fn has_whole_leg(trail: [Step], leg: Int, terrain: Terrain, legs: [Leg]) -> Bool {
  opaque
  every step in trail {
    every heading: Side {
      every to: Point {
        if step.leg == leg and can_reach(step, heading, to, terrain, legs) {
          has_step(trail, leg, to, heading, terrain)
        }
      }
    }
  }
}

spec fn can_reach(step: Step, heading: Side, to: Point, terrain: Terrain, legs: [Leg]) -> Bool {
  step.leg < legs.size
    and step.is_good(terrain)
    and step.may_go(heading, legs[step.leg])
    and Port { point: step.point, side: heading }.faces(to)
    and terrain.is_clear(Segment { from: step.point, to })
    and is_whole_line(to.line(heading.axis), step.leg, terrain, legs)
    and is_whole_line(to.line(heading.axis.other()), step.leg, terrain, legs)
}

// The leg's grid has all of this line, whatever obstacles there are.
spec fn is_whole_line(line: Line, leg: Int, terrain: Terrain, legs: [Leg]) -> Bool {
  terrain.lines.has(line)
    or legs.get(leg + 1)?.pin?.line == line
    or legs.get(leg)?.pin?.line == line
}

spec fn has_step(trail: [Step], leg: Int, point: Point, heading: Side, terrain: Terrain) -> Bool {
  any step in trail {
    step.leg == leg
      and not step.is_start
      and step.point == point
      and step.heading == heading
      and step.is_good(terrain)
  }
}

// Each of these steps that can go on along the next pin has a start there.
spec fn has_arrivals(steps: [Step], starts: [Step], legs: [Leg]) -> Bool {
  every step in steps {
    if legs.get(step.leg + 1)?.pin is some(pin) and step.can_join(pin.line) {
      has_start_after(starts, step)
    }
  }
}

spec fn has_start_after(starts: [Step], step: Step) -> Bool {
  any start in starts {
    start.is_start
      and start.leg == step.leg + 1
      and start.point == step.point
      and start.heading == step.heading
      and start.previous == step.previous
      and start.cost.crossing == step.cost.crossing
  }
}

// The same as is_complete, for the legs before this one. Its starts aren't in the trail yet.
spec fn is_complete_before(
  leg: Int,
  trail: [Step],
  starts: [Step],
  terrain: Terrain,
  legs: [Leg],
) -> Bool {
  opaque
  (every step in trail { step.leg < leg })
    and (has_ports(trail, terrain) or has_ports(starts, terrain))
    and (every earlier in 0..leg { has_whole_leg(trail, earlier, terrain, legs) })
    and has_arrivals(trail, trail + starts, legs)
}

// The search has finished its leg, and added these steps to the trail.
spec fn Search.has_added(self, trail: [Step], former: [Step], starts: [Step]) -> Bool {
  @is_exhausted(trail)
    and @has_extended(trail, former)
    and every start in starts { trail.has(start) }
}

proof fn leg_is_whole(search: Search, trail: [Step]) {
  require search.is_exhausted(trail)
  claim has_whole_leg(trail, search.number, search.terrain, search.legs)

  prove every step in trail {
    every heading: Side {
      every to: Point {
        if step.leg == search.number and can_reach(step, heading, to, search.terrain, search.legs) {
          has_step(trail, search.number, to, heading, search.terrain)
        }
      }
    }
  } by {
    goes_straight(search, trail, step.point, heading, to)
  }
}

proof fn whole_leg_stays_whole(search: Search, trail: [Step], former: [Step], leg: Int) {
  require search.has_extended(trail, former) and leg < search.number
  require has_whole_leg(former, leg, search.terrain, search.legs)
  claim has_whole_leg(trail, leg, search.terrain, search.legs)
}

proof fn completes_a_leg(
  search: Search,
  trail: [Step],
  former: [Step],
  starts: [Step],
  next: [Step],
) {
  spec (terrain, legs) = (search.terrain, search.legs)

  require search.has_added(trail, former, starts)
  require is_complete_before(search.number, former, starts, terrain, legs)
  require has_arrivals(trail[former.size..], next, legs)

  claim is_complete_before(search.number + 1, trail, next, terrain, legs)
  claim if next.is_empty() and search.number == legs.size - 1 { is_complete(trail, terrain, legs) }

  leg_is_whole(search, trail)
  prove every leg in 0..search.number { has_whole_leg(trail, leg, terrain, legs) } by {
    whole_leg_stays_whole(search, trail, former, leg)
  }

  prove every step in former + starts { trail.has(step) }
  prove has_arrivals(former, trail + next, legs)
}

// A segment could turn at this corner of a leg, and go straight in to `entry`.
spec fn may_lead(corner: Int, entry: Port, leg: Int, trail: [Step], legs: [Leg]) -> Bool {
  0 <= corner < trail.size
    and trail[corner].leg == leg
    and leg < legs.size
    and entry.faces(trail[corner].point)
    and trail[corner].may_turn(entry.side.opposite(), legs[leg])
}

spec fn Step.entry(self) -> Port { Port { point: @point, side: @heading.opposite() } }

// A segment from this corner to `to` can go in front of the later ones, and others can go in front
// of that, all the way to the source, without making a loop.
spec fn is_hopeful(
  corner: Int,
  to: Point,
  later: [Segment],
  trail: [Step],
  terrain: Terrain,
  legs: [Leg],
) -> Bool {
  opaque

  decreases max(0, longest_course - later.size)

  step = trail.get(corner) else return false
  segment = Segment { from: step.point, to }
  later.size < longest_course
    and keeps_out(segment, terrain.source.box, terrain.target.box)
    and (every i in 1..later.size { not segment.meets(later[i]) })
    and (step.previous is none or any earlier in 0..trail.size {
      may_lead(earlier, step.entry(), step.made_in(), trail, legs)
        and is_hopeful(earlier, step.point, [segment] + later, trail, terrain, legs)
    })
}

spec fn segments_of(runs: [Run]) -> [Segment] { runs.map(run => run.segment) }

// Some segment that leads to this entry is hopeful.
spec fn has_hopeful_way(
  entry: Port,
  leg: Int,
  later: [Segment],
  trail: [Step],
  terrain: Terrain,
  legs: [Leg],
) -> Bool {
  any corner in 0..trail.size {
    may_lead(corner, entry, leg, trail, legs)
      and is_hopeful(corner, entry.point, later, trail, terrain, legs)
  }
}

spec fn has_hopeful_goal(trail: [Step], terrain: Terrain, legs: [Leg]) -> Bool {
  any side: Side {
    terrain.has_goal_on(side)
      and has_hopeful_way(terrain.target.port(side), legs.size - 1, [], trail, terrain, legs)
  }
}

// The search takes no loops, and has no limit.
spec fn Untangling.is_strict(self) -> Bool { @limit is none and @max_loops == 0 }

spec fn is_hopeful_tail(tail: Tail, trail: [Step], terrain: Terrain, legs: [Leg]) -> Bool {
  tail.runs.size > 0
    and is_hopeful(
      tail.corner,
      tail.run.segment.to,
      segments_of(tail.runs[1..]),
      trail,
      terrain,
      legs,
    )
}

spec fn Untangling.has_hope(self) -> Bool {
  any tail in @queue.items() { is_hopeful_tail(tail, @trail, @terrain, @legs) }
}

spec fn has_way_from(corner: Int, ways: [(Size, Step)]) -> Bool {
  any way in ways { way.0 == corner }
}

// If one of these ways is hopeful, so is some tail in the queue.
spec fn Untangling.has_offered(self, ways: [(Size, Step)], later: [Segment]) -> Bool {
  every (corner, way) in ways {
    if @is_strict() and is_hopeful(corner, way.point, later, @trail, @terrain, @legs) {
      @has_hope()
    }
  }
}

proof fn hope_goes_on(tail: Tail, trail: [Step], terrain: Terrain, legs: [Leg]) {
  require is_whole_tail(tail, trail, terrain, legs) and tail.runs[0] == tail.run
  require is_hopeful_tail(tail, trail, terrain, legs) and trail[tail.corner].previous is not none
  claim has_hopeful_way(
    trail[tail.corner].entry(),
    trail[tail.corner].made_in(),
    segments_of(tail.runs),
    trail,
    terrain,
    legs,
  )

  prove segments_of(tail.runs)
    == [Segment { from: trail[tail.corner].point, to: tail.run.segment.to }]
      + segments_of(tail.runs[1..])
}

// The course's segment number `pinned` is on the pin, if there's one, and begins the second leg.
spec fn is_plan(
  course: [Segment],
  pinned: Int,
  trail: [Step],
  terrain: Terrain,
  legs: [Leg],
) -> Bool {
  is_trail(trail, terrain, legs)
    and is_complete(trail, terrain, legs)
    and legs.size <= 2
    and terrain.is_course(course, legs.get(1)?.pin?.line)
    and if legs.size == 1 {
      pinned == course.size
    } else {
      0 <= pinned < course.size and legs[1].pin?.line == course[pinned].line()
    }
}

spec fn leg_of(segment: Int, pinned: Int) -> Int {
  if segment < pinned { 0 } else { 1 }
}

// The step is where segment n of the course begins.
spec fn is_corner(
  step: Step,
  n: Int,
  course: [Segment],
  pinned: Int,
  terrain: Terrain,
  legs: [Leg],
) -> Bool {
  0 <= n < course.size
    and step.leg < legs.size
    and step.leg == leg_of(n, pinned)
    and step.point == course[n].from
    and step.is_good(terrain)
    and step.may_turn(course[n].heading(), legs[step.leg])
    and (n == 0) == (step.previous is none)
    and (n == 0
      or (step.heading == course[n - 1].heading() and step.made_in() == leg_of(n - 1, pinned)))
}

proof fn trail_has_corner(
  n: Int,
  course: [Segment],
  pinned: Int,
  trail: [Step],
  terrain: Terrain,
  legs: [Leg],
) {
  require is_plan(course, pinned, trail, terrain, legs) and 0 <= n < course.size
  claim any step in trail { is_corner(step, n, course, pinned, terrain, legs) }
  decreases n

  if n == 0 {
    port = Step { point: course[0].from, heading: course[0].heading(), is_start: true }
    prove trail.has(port)
    return
  }

  trail_has_corner(n - 1, course, pinned, trail, terrain, legs)
  (before, leg) = (course[n - 1], leg_of(n - 1, pinned))
  prove before.is_straight() and course[n].is_straight() and before.turns_into(course[n])
  prove before.to.line(before.heading().axis.other()) == course[n].line()
  prove has_whole_leg(trail, leg, terrain, legs)
  prove every step in trail {
    if is_corner(step, n - 1, course, pinned, terrain, legs) {
      can_reach(step, before.heading(), before.to, terrain, legs)
    }
  }

  prove has_step(trail, leg, before.to, before.heading(), terrain)
}

proof fn corner_is_hopeful(
  corner: Int,
  n: Int,
  course: [Segment],
  pinned: Int,
  trail: [Step],
  terrain: Terrain,
  legs: [Leg],
) {
  require is_plan(course, pinned, trail, terrain, legs) and 0 <= corner < trail.size
  require is_corner(trail[corner], n, course, pinned, terrain, legs)
  claim is_hopeful(corner, course[n].to, course[n + 1..], trail, terrain, legs)
  decreases n

  step = trail[corner]
  prove course.size <= longest_course
    and keeps_out(course[n], terrain.source.box, terrain.target.box)
  if n > 0 {
    trail_has_corner(n - 1, course, pinned, trail, terrain, legs)
    prove course[n - 1].is_straight() and course[n - 1].to == step.point
    prove every earlier in 0..trail.size {
      if is_corner(trail[earlier], n - 1, course, pinned, terrain, legs) {
        may_lead(earlier, step.entry(), step.made_in(), trail, legs)
          and is_hopeful(earlier, step.point, course[n..], trail, terrain, legs)
      }
    } by {
      corner_is_hopeful(earlier, n - 1, course, pinned, trail, terrain, legs)
    }
  }
}

proof fn plan_gives_hope(
  course: [Segment],
  pinned: Int,
  trail: [Step],
  terrain: Terrain,
  legs: [Leg],
) {
  require is_plan(course, pinned, trail, terrain, legs)
  claim has_hopeful_goal(trail, terrain, legs)

  n = course.size - 1
  goal = terrain.target.port(course[n].heading().opposite())
  trail_has_corner(n, course, pinned, trail, terrain, legs)
  prove every corner in 0..trail.size {
    if is_corner(trail[corner], n, course, pinned, terrain, legs) {
      may_lead(corner, goal, legs.size - 1, trail, legs)
        and is_hopeful(corner, goal.point, [], trail, terrain, legs)
    }
  } by {
    corner_is_hopeful(corner, n, course, pinned, trail, terrain, legs)
  }
}

proof fn one_pin_leaves_hope(trail: [Step], terrain: Terrain, legs: [Leg]) {
  require is_trail(trail, terrain, legs) and is_complete(trail, terrain, legs) and legs.size <= 2
  require terrain.has_room()
  claim has_hopeful_goal(trail, terrain, legs)

  pin = legs.get(1)?.pin?.line
  one_pin_has_a_course(terrain, pin)
  prove every course: List<Segment> {
    if terrain.is_course(course, pin) { has_hopeful_goal(trail, terrain, legs) }
  } by {
    pinned = course.find_where(segment => segment.line() == pin) else course.size
    plan_gives_hope(course, pinned, trail, terrain, legs)
  }
}
