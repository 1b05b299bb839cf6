// An arch is a bridge whose two legs point the same way. On one box, there's one for any pin.

part of terrain

// The way around whichever box is the farther on this side.
spec fn Terrain.hull(self, side: Side) -> Line {
  (a, b) = (@beside(@source.box, side), @beside(@target.box, side))
  if (a.at - b.at) * side.sign > 0 { a } else { b }
}

spec fn Terrain.is_under(self, point: Point, over: Side) -> Bool {
  (@hull(over).at - point.along(over.axis)) * over.sign > 0
}

// It goes straight across along the ring, unless a pin takes it from one level to another.
spec fn Terrain.arch(self, from: Point, to: Point, over: Side, pin: Line?) -> [Segment] {
  opaque
  (low, high) = (@hull(over), @ring(over))
  (first, last) = (from.line(over.axis), to.line(over.axis))
  if pin is some(line) and line != first and line != last {
    is_behind = (line.at < first.at) == (first.at < last.at)
    (a, d) = if is_behind {
      (from.onto(low), to.onto(high))
    } else {
      (from.onto(high), to.onto(low))
    }

    (b, c) = (a.onto(line), d.onto(line))
    [step(from, a), step(a, b), step(b, c), step(c, d), step(d, to)]
  } else {
    (a, b) = (from.onto(high), to.onto(high))
    [step(from, a), step(a, b), step(b, to)]
  }
}

// Only its legs come under the hull.
spec fn Terrain.is_arch(
  self,
  arch: [Segment],
  from: Point,
  to: Point,
  over: Side,
  pin: Line?,
) -> Bool {
  @spans(arch, Port { point: from, side: over }, Port { point: to, side: over }, pin)
    and every i in 1..arch.size - 1 {
      not @is_under(arch[i].from, over) and not @is_under(arch[i].to, over)
    }
}

proof fn arch_spans(terrain: Terrain, from: Point, to: Point, over: Side, pin: Line?) {
  require terrain.has_ways_around() and pin?.axis != over.axis.other()
  require terrain.is_under(from, over) and terrain.is_under(to, over)
  require from.line(over.axis) != to.line(over.axis)
  claim terrain.is_arch(terrain.arch(from, to, over, pin), from, to, over, pin)

  prove terrain.lines.has(terrain.hull(over)) and terrain.lines.has(terrain.ring(over))
  prove (terrain.ring(over).at - terrain.hull(over).at) * over.sign > 0
  prove terrain.is_arch(terrain.arch(from, to, over, pin), from, to, over, pin) by { cases over }
}

// A port's stub on a box that it shares with another. If they're on one side and the other is
// ahead, it goes out to the ring to get past.
spec fn Terrain.stub_beside(self, port: Port, other: Port, over: Side) -> [Segment] {
  opaque
  is_behind = (other.point.along(over.axis) - port.point.along(over.axis)) * over.sign > 0
  if port.side == other.side and is_behind {
    [step(port.point, port.point.onto(@ring(port.side)))]
  } else {
    @stub(@source.box, port, over)
  }
}

spec fn Terrain.foot_beside(self, port: Port, other: Port, over: Side) -> Point {
  @stub_beside(port, other, over).last()?.to else port.point
}

// These are two ports of one box, and neither faces away from `over` unless the other faces it.
spec fn Terrain.can_rise(self, port: Port, other: Port, over: Side) -> Bool {
  box = @source.box
  @has_ways_around()
    and box == @target.box
    and is_on(port, box)
    and is_on(other, box)
    and port.point != other.point
    and (port.side != over.opposite() or other.side == over)
    and (other.side != over.opposite() or port.side == over)
}

spec fn is_on(port: Port, box: Rect) -> Bool {
  across = port.side.axis.other()
  port.point.line(across) == box.edge(port.side) and box.along(across).has(port.point.along(across))
}

// The stub stays under the hull, and clear of the other's stub and of any ray from the other's
// foot.
proof fn stubs_keep_apart(terrain: Terrain, port: Port, other: Port, over: Side, ray: Segment) {
  spec stub = terrain.stub_beside(port, other, over)

  require terrain.can_rise(port, other, over)
  require ray.is_straight() and ray.from == terrain.foot_beside(other, port, over)
  require ray.heading() == over

  claim never_meet(stub, terrain.stub_beside(other, port, over)) by {
    cases over
    cases port.side
  }

  claim terrain.keeps_under(stub, ray, over) by {
    cases over
    cases port.side
  }
}

proof fn feet_keep_apart(terrain: Terrain, port: Port, other: Port, over: Side) {
  spec (from, to) = (terrain.foot_beside(port, other, over), terrain.foot_beside(other, port, over))

  require terrain.can_rise(port, other, over)

  claim terrain.is_under(from, over) and terrain.is_under(to, over)
  claim from.line(over.axis) != to.line(over.axis)
}

proof fn stub_rises(terrain: Terrain, end: End, port: Port, other: Port, over: Side, ray: Segment) {
  spec stub = terrain.stub_beside(port, other, over)

  require terrain.can_rise(port, other, over) and terrain.has_end(end)
  require end.has_port(port.point, port.side)
  require ray.is_straight() and ray.from == terrain.foot_beside(port, other, over)
  require ray.heading() == over

  claim terrain.is_way_off(end, stub, ray) and (stub + [ray])[0].from == port.point

  prove terrain.lines.has(port.line()) and terrain.lines.has(terrain.ring(port.side))
  prove every side: Side { terrain.lines.has(terrain.beside(end.box, side)) }
  prove terrain.is_way_off(end, stub, ray) by {
    cases over
    cases port.side
  }
}

proof fn arch_makes_a_course(
  terrain: Terrain,
  first: [Segment],
  arch: [Segment],
  last: [Segment],
  over: Side,
  pin: Line?,
) {
  require terrain.source.box == terrain.target.box and arch.size >= 2
  require terrain.is_arch(arch, arch[0].from, arch[arch.size - 1].to, over, pin)
  require terrain.is_way_off(terrain.source, first, arch[0])
  require terrain.is_way_off(terrain.target, last, flipped(arch[arch.size - 1]))
  require (first + [arch[0]])[0].from != (last + [flipped(arch[arch.size - 1])])[0].from
  require terrain.keeps_under(first, flipped(arch[arch.size - 1]), over)
  require terrain.keeps_under(last, arch[0], over) and never_meet(first, last)
  claim terrain.has_course(pin)

  prove never_meet(first, arch[1..])
  prove never_meet(last, arch[..arch.size - 1])
  prove terrain.may_use_all(first, pin) and terrain.may_use_all(last, pin)
  prove terrain.may_use_all(arch, pin)

  parts_make_a_course(terrain, first, arch, last, pin)
}

// The stub stays under the hull, and doesn't meet the arch's other leg.
spec fn Terrain.keeps_under(self, stub: [Segment], leg: Segment, over: Side) -> Bool {
  every segment in stub {
    not segment.meets(leg) and @is_under(segment.from, over) and @is_under(segment.to, over)
  }
}

proof fn ports_have_a_course(terrain: Terrain, start: Port, goal: Port, over: Side, pin: Line?) {
  require terrain.can_rise(start, goal, over) and pin?.axis != over.axis.other()
  require terrain.source.has_port(start.point, start.side)
  require terrain.target.has_port(goal.point, goal.side)
  claim terrain.has_course(pin)

  (from, to) = (terrain.foot_beside(start, goal, over), terrain.foot_beside(goal, start, over))
  feet_keep_apart(terrain, start, goal, over)
  arch_spans(terrain, from, to, over, pin)
  arch = terrain.arch(from, to, over, pin)
  (up, down) = (arch[0], flipped(arch[arch.size - 1]))
  stub_rises(terrain, terrain.source, start, goal, over, up)
  stub_rises(terrain, terrain.target, goal, start, over, down)
  stubs_keep_apart(terrain, start, goal, over, down)
  stubs_keep_apart(terrain, goal, start, over, up)
  (first, last) = (terrain.stub_beside(start, goal, over), terrain.stub_beside(goal, start, over))
  arch_makes_a_course(terrain, first, arch, last, over, pin)
}

// The arch's legs run the same way as the pin, and the way that a port faces if one does.
proof fn one_box_has_a_course(terrain: Terrain, pin: Line?) {
  require terrain.has_ways_around() and share_a_box(terrain.source, terrain.target)
  claim terrain.has_course(pin)

  (source, target) = (terrain.source, terrain.target)
  axis = pin?.axis else :vertical
  prove every from: Side {
    every to: Side {
      if source.allows(from)
          and target.allows(to)
          and source.port(from).point != target.port(to).point {
        terrain.has_course(pin)
      }
    }
  } by {
    over = if from.axis == axis { from } else if to.axis == axis { to } else { low_side(axis) }
    ports_have_a_course(terrain, source.port(from), target.port(to), over, pin)
  }
}
