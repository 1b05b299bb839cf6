// Why there's a clear route on each leg's grid. It goes out to a free line, around the outer ring,
// and in to the next pin or to the target.

part of router

// One of the starts is good, and leads clear to a free line.
spec fn has_way_on(starts: [Step], leg: Leg, terrain: Terrain) -> Bool {
  any start in starts {
    any heading: Side { is_way_on(start, heading, leg, terrain) }
  }
}

spec fn is_way_on(start: Step, heading: Side, leg: Leg, terrain: Terrain) -> Bool {
  start.is_good(terrain)
    and start.may_go(heading, leg)
    and terrain.has_exit(Port { point: start.point, side: heading })
}

spec fn Search.can_go(self, trail: [Step], point: Point, heading: Side) -> Bool {
  any step in trail { step.point == point and @is_open(step, heading) }
}

spec fn crossing_of(line: Line, across: Line) -> Point {
  Point { x: 0, y: 0 }.onto(line).onto(across)
}

// A good step has come along one line to another.
spec fn Search.has_come(self, trail: [Step], along: Line, to: Line) -> Bool {
  opaque
  along.axis != to.axis and any heading: Side {
    heading.axis == along.axis and @has_reached(trail, crossing_of(along, to), heading)
  }
}

proof fn goes_straight(search: Search, trail: [Step], from: Point, heading: Side, to: Point) {
  require search.is_exhausted(trail) and search.can_go(trail, from, heading)
  require Port { point: from, side: heading }.faces(to)
  require search.grid.has_line(from.line(heading.axis))
  require search.grid.has_line(to.line(heading.axis.other()))
  require search.terrain.is_clear(Segment { from, to })
  claim search.has_reached(trail, to, heading)
  decreases (to.along(heading.axis) - from.along(heading.axis)).abs()

  prove search.has_gone_on(trail, from, heading)

  if search.grid.next(from, heading) is some(next) {
    prove search.terrain.is_clear(Segment { from, to: next })
    if next != to { goes_straight(search, trail, next, heading, to) }
  }
}

// Having come to a free line, a route can turn onto it, and go to any other line that crosses it.
proof fn turns(search: Search, trail: [Step], from: Line, onto: Line, to: Line) {
  require search.is_exhausted(trail) and search.has_come(trail, from, onto)
  require search.terrain.is_free(onto) and search.grid.has_line(onto) and search.grid.has_line(to)
  require to.axis == from.axis and to != from
  claim search.has_come(trail, onto, to)

  heading = if to.at < from.at { low_side(onto.axis) } else { low_side(onto.axis).opposite() }
  goes_straight(search, trail, crossing_of(from, onto), heading, crossing_of(onto, to))
}

// A side whose part of the ring is parallel to this line, but isn't on it.
spec fn side_beside(line: Line, terrain: Terrain) -> Side {
  side = low_side(line.axis.other())
  if terrain.ring(side) == line { side.opposite() } else { side }
}

spec fn Search.has_been_around(self, trail: [Step]) -> Bool {
  every side: Side {
    any last: Side { @has_come(trail, @terrain.ring(last), @terrain.ring(side)) }
  }
}

proof fn goes_around(search: Search, trail: [Step], from: Line, onto: Line) {
  require search.is_exhausted(trail)
    and search.has_come(trail, from, onto)
    and search.terrain.is_free(onto)
    and search.grid.has_line(onto)
  claim search.has_been_around(trail)

  terrain = search.terrain
  (first, second) = (side_beside(from, terrain), side_beside(onto, terrain))
  (a, b) = (terrain.ring(first), terrain.ring(second))
  (c, d) = (terrain.ring(first.opposite()), terrain.ring(second.opposite()))
  ring_is_free(terrain)
  turns(search, trail, from, onto, a)
  turns(search, trail, onto, a, b)
  turns(search, trail, a, b, c)
  turns(search, trail, b, c, d)
  turns(search, trail, c, d, a)
}

// From the ring, a route can come along a free line to any other, unless both are on the ring.
proof fn comes_in(search: Search, trail: [Step], along: Line, to: Line) {
  require search.is_exhausted(trail) and search.has_been_around(trail)
  require along.axis != to.axis and search.terrain.is_free(along)
  require search.grid.has_line(along) and search.grid.has_line(to)
  require (every side: Side { along != search.terrain.ring(side) })
    or every side: Side { to != search.terrain.ring(side) }
  claim search.has_come(trail, along, to)

  terrain = search.terrain
  if Side.all.first_where(side => along == terrain.ring(side)) is some(side) {
    prove every last: Side {
      if search.has_come(trail, terrain.ring(last), along) { search.has_come(trail, along, to) }
    } by {
      turns(search, trail, terrain.ring(last), along, to)
    }
  } else {
    outer = terrain.ring(side_beside(to, terrain))
    prove every last: Side {
      if search.has_come(trail, terrain.ring(last), outer) { search.has_come(trail, along, to) }
    } by {
      // It goes along a side of the ring.
      turns(search, trail, terrain.ring(last), outer, along)

      // It turns in from there.
      turns(search, trail, outer, along, to)
    }
  }
}

// A leg starts out along a port's line or its pin.
proof fn starts_on_a_line(search: Search, trail: [Step], start: Step, heading: Side) {
  require search.is_exhausted(trail) and trail.has(start)
  require start.is_start and search.is_open(start, heading)
  claim search.grid.has_line(start.point.line(heading.axis))

  prove any i in 0..trail.size { is_linked(start, trail, i, search.terrain, search.legs) }
}

proof fn sets_out(search: Search, trail: [Step], starts: [Step]) {
  require search.is_exhausted(trail)
    and has_way_on(starts, search.legs[search.number], search.terrain)
  require every start in starts {
    start.is_start and start.leg == search.number and trail.has(start)
  }

  claim search.has_been_around(trail)

  prove every start in starts {
    every heading: Side {
      every line in search.terrain.lines {
        if search.is_open(start, heading)
            and search.terrain.is_exit(Port { point: start.point, side: heading }, line) {
          search.has_been_around(trail)
        }
      }
    }
  } by {
    starts_on_a_line(search, trail, start, heading)
    goes_straight(search, trail, start.point, heading, start.point.onto(line))
    goes_around(search, trail, start.point.line(heading.axis), line)
  }
}

proof fn reaches_the_pin(search: Search, trail: [Step], starts: [Step], pin: Line) {
  require search.is_exhausted(trail)
    and has_way_on(starts, search.legs[search.number], search.terrain)
  require every start in starts {
    start.is_start and start.leg == search.number and trail.has(start)
  }

  require search.grid.has_line(pin)
  claim any step in trail {
    step.leg == search.number and is_gate(step, pin, search.terrain)
  }

  rim = search.terrain.rim(pin.axis)
  rim_has_an_exit(search.terrain, crossing_of(pin, rim), pin.axis)
  sets_out(search, trail, starts)
  comes_in(search, trail, rim, pin)
}

// The step has come to the pin, at a point where that leads clear to the ring.
spec fn is_gate(step: Step, pin: Line, terrain: Terrain) -> Bool {
  not step.is_start
    and step.previous is not none
    and step.is_good(terrain)
    and step.heading.axis != pin.axis
    and step.point.line(pin.axis) == pin
    and terrain.has_exit(Port { point: step.point, side: low_side(pin.axis) })
}

spec fn has_every_goal(goals: [Port], terrain: Terrain) -> Bool {
  every side: Side {
    if terrain.has_goal_on(side) { goals.has(terrain.target.port(side)) }
  }
}

proof fn reaches_the_target(search: Search, trail: [Step], starts: [Step]) {
  require search.is_exhausted(trail)
    and has_way_on(starts, search.legs[search.number], search.terrain)
  require every start in starts {
    start.is_start and start.leg == search.number and trail.has(start)
  }

  require has_every_goal(search.goals, search.terrain)
  claim search.has_good_route()

  terrain = search.terrain
  each_end_has_an_exit(terrain)
  sets_out(search, trail, starts)
  prove every side: Side {
    every line in terrain.lines {
      if terrain.has_goal_on(side) and terrain.is_exit(terrain.target.port(side), line) {
        search.has_good_route()
      }
    }
  } by {
    goal = terrain.target.port(side)
    comes_in(search, trail, line, goal.line())
    prove search.can_go(trail, goal.point.onto(line), side.opposite())
    prove search.has_gone_on(trail, goal.point.onto(line), side.opposite())
    prove search.leads_to(goal, goal.point.onto(line), side.opposite())
  }
}
