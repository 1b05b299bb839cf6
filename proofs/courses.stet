// Why one pin never forces a loop, where the boxes are at least 3 apart, or are one box.
//
// A course has three parts. From each port, a stub goes around its own box until it can head off in
// a chosen direction. Between the two stubs is a bridge, which takes in the pin and keeps away from
// both boxes.

part of terrain

// Two stubs of two segments each, and a bridge of six.
internal const longest_course = 10

// A route with no loop, on the terrain's lines and the pin, that keeps out of both boxes.
internal spec fn Terrain.is_course(self, course: [Segment], pin: Line?) -> Bool {
  opaque
  0 < course.size <= longest_course
    and is_simple(course)
    and course[0].leaves(@source)
    and @is_goal_of(course[course.size - 1])
    and @may_use_all(course, pin)
    and takes_in(course, pin)
}

internal spec fn Terrain.has_course(self, pin: Line?) -> Bool {
  any course: List<Segment> { @is_course(course, pin) }
}

// Each segment turns into the next, and meets no other.
internal spec fn is_simple(segments: [Segment]) -> Bool {
  (every segment in segments { segment.is_straight() })
    and (every i in 1..segments.size { segments[i - 1].turns_into(segments[i]) })
    and every i in 0..segments.size {
      every j in i + 2..segments.size { not segments[i].meets(segments[j]) }
    }
}

spec fn Terrain.may_use(self, segment: Segment, pin: Line?) -> Bool {
  @lines.has(segment.line()) or segment.line() == pin
}

spec fn Terrain.may_use_all(self, segments: [Segment], pin: Line?) -> Bool {
  every segment in segments {
    @may_use(segment, pin) and keeps_out(segment, @source.box, @target.box)
  }
}

spec fn takes_in(segments: [Segment], pin: Line?) -> Bool {
  pin is none or any segment in segments { segment.line() == pin }
}

spec fn never_meet(these: [Segment], those: [Segment]) -> Bool {
  every a in these {
    every b in those { not a.meets(b) }
  }
}

// How far out from one side of a box its own way around runs. That's a margin, or a third of the
// gap to a box that's close.
spec fn Terrain.clearance(self, box: Rect, side: Side) -> Margin {
  opaque

  claim result <= @margin

  other = if box == @source.box { @target.box } else { @source.box }
  room = (other.edge(side.opposite()).at - box.edge(side).at) * side.sign
  if 3 <= room <= 2 * @margin and room == distance_between(box, other) { room / 3 } else { @margin }
}

spec fn Terrain.beside(self, box: Rect, side: Side) -> Line {
  Line { axis: side.axis.other(), at: box.edge(side).at + side.sign * @clearance(box, side) }
}

spec fn Terrain.has_ways_around(self) -> Bool {
  every side: Side {
    @lines.has(@beside(@source.box, side)) and @lines.has(@beside(@target.box, side))
  }
}

// The way around the target is beyond this side of the way around the source.
spec fn Terrain.is_target_beyond(self, side: Side) -> Bool {
  (@beside(@target.box, side.opposite()).at - @beside(@source.box, side).at) * side.sign > 0
}

spec fn Terrain.has_two_yards(self) -> Bool {
  @has_ways_around() and any side: Side { @is_target_beyond(side) }
}

// There's a course for any one pin.
internal spec fn Terrain.has_room(self) -> Bool {
  opaque
  @has_two_yards() or (@has_ways_around() and share_a_box(@source, @target))
}

// It has both borders of the middle third of this gap, if the boxes are close.
spec fn Terrain.has_thirds(self, axis: Axis) -> Bool {
  way = middle_third(@source.box, @target.box, axis, @margin) else return true
  @lines.has(border(way, low_side(axis))) and @lines.has(border(way, low_side(axis).opposite()))
}

proof fn gap_makes_room(terrain: Terrain) {
  require distance_between(terrain.source.box, terrain.target.box) >= 3
  require every axis: Axis { terrain.has_thirds(axis) }
  claim terrain.has_room()

  prove every side: Side { terrain.lines.has(terrain.beside(terrain.source.box, side)) } by {
    // Each side of the source's box has a line beside it.
    way_around_is_there(terrain, terrain.source.box, terrain.target.box, side)
  }

  // The same goes for the target's box.
  prove every side: Side { terrain.lines.has(terrain.beside(terrain.target.box, side)) } by {
    // Each side of the target's box has a line beside it.
    way_around_is_there(terrain, terrain.target.box, terrain.source.box, side)
  }
}

// It's the border of the box's margin, or else of the middle third.
proof fn way_around_is_there(terrain: Terrain, box: Rect, other: Rect, side: Side) {
  require (box, other) == (terrain.source.box, terrain.target.box)
    or (other, box) == (terrain.source.box, terrain.target.box)
  require distance_between(box, other) >= 3 and terrain.has_thirds(side.axis)
  claim terrain.lines.has(terrain.beside(box, side))

  prove terrain.lines.has(terrain.border(box, other, side))
}

spec fn Terrain.has_margin_on(self, side: Side) -> Bool {
  @lines.has(border(@source.box.along(side.axis).widened(@margin), side))
}

proof fn margins_make_room(terrain: Terrain) {
  require share_a_box(terrain.source, terrain.target)
  require every side: Side { terrain.has_margin_on(side) }
  claim terrain.has_room()
}

// Fixing the source to a side keeps the room, if the target can still be on another point.
proof fn one_side_has_room(whole: Terrain, one: Terrain) {
  require whole.has_room() and whole.source.box == whole.target.box
  require one.source.box == whole.source.box and one.target == whole.target
  require one.margin == whole.margin and one.lines == whole.lines
  require share_a_box(one.source, one.target)
  claim one.has_room()
}

spec fn step(from: Point, to: Point) -> Segment { Segment { from, to } }

// A box and the way around it, less the outline on one side. It's given as a diagonal.
spec fn Terrain.yard(self, box: Rect, open: Side) -> Segment {
  step(
    Point {
      x: @beside(box, :left).at + (if open == :left { 1 } else { 0 }),
      y: @beside(box, :top).at + (if open == :top { 1 } else { 0 }),
    },
    Point {
      x: @beside(box, :right).at - (if open == :right { 1 } else { 0 }),
      y: @beside(box, :bottom).at - (if open == :bottom { 1 } else { 0 }),
    },
  )
}

spec fn is_in(point: Point, yard: Segment) -> Bool { is_between(point, yard.from, yard.to) }

spec fn are_in(segments: [Segment], yard: Segment) -> Bool {
  every segment in segments { is_in(segment.from, yard) and is_in(segment.to, yard) }
}

spec fn Terrain.has_end(self, end: End) -> Bool { end == @source or end == @target }

spec fn first_port(end: End) -> Port {
  end.port(if end.attachment is :fixed(side, _) { side } else { :left })
}

// The way from a port of this box to where it can head off in this direction.
spec fn Terrain.stub(self, box: Rect, port: Port, heading: Side) -> [Segment] {
  out = port.point.onto(@beside(box, port.side))
  if port.side == heading { return [] }
  if port.side != heading.opposite() { return [step(port.point, out)] }
  [step(port.point, out), step(out, out.onto(@beside(box, low_side(heading.axis.other()))))]
}

spec fn Terrain.foot(self, end: End, heading: Side) -> Point {
  opaque
  @stub(end.box, first_port(end), heading).last()?.to else first_port(end).point
}

proof fn foot_is_in_the_yard(terrain: Terrain, end: End, heading: Side) {
  claim is_in(terrain.foot(end, heading), terrain.yard(end.box, heading))
}

// The stub and then the ray leave the end soundly.
spec fn Terrain.is_way_off(self, end: End, stub: [Segment], ray: Segment) -> Bool {
  way = stub + [ray]
  stub.size <= 2 and is_simple(way) and way[0].leaves(end) and every segment in way {
    @lines.has(segment.line()) and keeps_out(segment, end.box, end.box)
  }
}

proof fn stub_is_a_way_off(terrain: Terrain, end: End, heading: Side, ray: Segment) {
  spec stub = terrain.stub(end.box, first_port(end), heading)

  require terrain.has_ways_around() and terrain.has_end(end)
  require ray.is_straight() and ray.from == terrain.foot(end, heading) and ray.heading() == heading

  claim terrain.is_way_off(end, stub, ray) and are_in(stub, terrain.yard(end.box, heading))

  prove terrain.lines.has(first_port(end).line())
  prove every side: Side { terrain.lines.has(terrain.beside(end.box, side)) }
  prove terrain.is_way_off(end, stub, ray) and are_in(stub, terrain.yard(end.box, heading)) by {
    cases heading
    cases first_port(end).side
  }
}

// The bridge heads off from one point one way, and comes back to another from another.
spec fn Terrain.spans(self, bridge: [Segment], from: Port, to: Port, pin: Line?) -> Bool {
  last = bridge.size - 1
  2 <= bridge.size <= 6
    and is_simple(bridge)
    and bridge[0].from == from.point
    and bridge[0].heading() == from.side
    and bridge[last].to == to.point
    and bridge[last].heading() == to.side.opposite()
    and (every i in 1..last { @may_use(bridge[i], pin) })
    and takes_in(bridge, pin)
}

// It goes from the source's foot to the target's, and meets neither yard on the way.
spec fn Terrain.is_bridge(self, bridge: [Segment], off: Side, back: Side, pin: Line?) -> Bool {
  from = Port { point: @foot(@source, off), side: off }
  to = Port { point: @foot(@target, back), side: back }
  @spans(bridge, from, to, pin)
    and (every i in 1..bridge.size { not bridge[i].meets(@yard(@source.box, off)) })
    and every i in 0..bridge.size - 1 { not bridge[i].meets(@yard(@target.box, back)) }
}

spec fn flipped(segment: Segment) -> Segment { step(segment.to, segment.from) }

spec fn backward(segments: [Segment]) -> [Segment] { segments.reversed().map(flipped) }

proof fn chains_join(a: [Segment], b: [Segment]) {
  require is_simple(a) and is_simple(b)
  require a.is_empty() or b.is_empty() or a[a.size - 1].turns_into(b[0])
  require every i in 0..a.size {
    every j in 0..b.size { (i == a.size - 1 and j == 0) or not a[i].meets(b[j]) }
  }

  claim is_simple(a + b)
}

// `last` is the target's stub, which runs from the target.
spec fn are_parts(first: [Segment], bridge: [Segment], last: [Segment]) -> Bool {
  bridge.size >= 2
    and is_simple(first + [bridge[0]])
    and is_simple(bridge)
    and is_simple(last + [flipped(bridge[bridge.size - 1])])
    and never_meet(first, bridge[1..])
    and never_meet(last, bridge[..bridge.size - 1])
    and never_meet(first, last)
}

proof fn parts_join(first: [Segment], bridge: [Segment], last: [Segment]) {
  require are_parts(first, bridge, last) and last.size <= 2
  claim is_simple(first + bridge + backward(last))

  rest = backward(last)
  prove is_simple(first) and is_simple(rest)

  // The source's stub joins the bridge, and the two then join the target's.
  chains_join(first, bridge)
  prove never_meet(first, rest)
  prove never_meet(bridge[..bridge.size - 1], rest)
  chains_join(first + bridge, rest)
}

proof fn parts_make_a_course(
  terrain: Terrain,
  first: [Segment],
  bridge: [Segment],
  last: [Segment],
  pin: Line?,
) {
  require are_parts(first, bridge, last) and first.size <= 2 and bridge.size <= 6 and last.size <= 2
  require (first + [bridge[0]])[0].leaves(terrain.source)
  require terrain.is_goal_of(flipped((last + [flipped(bridge[bridge.size - 1])])[0]))
  require terrain.may_use_all(first, pin) and terrain.may_use_all(last, pin)
  require terrain.may_use_all(bridge, pin) and takes_in(bridge, pin)
  claim terrain.has_course(pin)

  course = first + bridge + backward(last)
  parts_join(first, bridge, last)
  prove course[0].leaves(terrain.source)
  prove terrain.is_goal_of(course[course.size - 1])
  prove terrain.may_use_all(backward(last), pin)
  prove terrain.is_course(course, pin)
}

proof fn bridge_makes_a_course(
  terrain: Terrain,
  bridge: [Segment],
  off: Side,
  back: Side,
  pin: Line?,
) {
  require terrain.has_two_yards() and terrain.is_bridge(bridge, off, back, pin)
  claim terrain.has_course(pin)

  (source, target) = (terrain.source, terrain.target)
  stub_is_a_way_off(terrain, source, off, bridge[0])

  // Seen from the target, the bridge's last segment is a ray too.
  stub_is_a_way_off(terrain, target, back, flipped(bridge[bridge.size - 1]))
  yards_keep_parts_apart(
    terrain,
    terrain.stub(source.box, first_port(source), off),
    bridge,
    terrain.stub(target.box, first_port(target), back),
    off,
    back,
    pin,
  )
}

proof fn yards_keep_parts_apart(
  terrain: Terrain,
  first: [Segment],
  bridge: [Segment],
  last: [Segment],
  off: Side,
  back: Side,
  pin: Line?,
) {
  spec near = terrain.yard(terrain.source.box, off)
  spec far = terrain.yard(terrain.target.box, back)

  require terrain.has_two_yards() and terrain.is_bridge(bridge, off, back, pin)
  require terrain.is_way_off(terrain.source, first, bridge[0]) and are_in(first, near)
  require terrain.is_way_off(terrain.target, last, flipped(bridge[bridge.size - 1]))
  require are_in(last, far)

  claim terrain.has_course(pin)

  prove not near.meets(far) and terrain.source.box != terrain.target.box
  prove never_meet(first, bridge[1..])
  prove never_meet(last, bridge[..bridge.size - 1])
  prove never_meet(first, last)
  prove terrain.may_use_all(first, pin)
  prove terrain.may_use_all(bridge, pin)
  prove terrain.may_use_all(last, pin)
  parts_make_a_course(terrain, first, bridge, last, pin)
}

internal proof fn one_pin_has_a_course(terrain: Terrain, pin: Line?) {
  require terrain.has_room()
  claim terrain.has_course(pin)

  if not terrain.has_two_yards() {
    one_box_has_a_course(terrain, pin)
    return
  }

  toward = Side.all.first_where(side => terrain.is_target_beyond(side)) else never
  if pin is some(line) and line.axis == toward.axis {
    bridges_behind(terrain, toward, line)
  } else {
    bridges_over(terrain, toward, pin)
  }
}

// With no pin, or one that's across the way, the bridge is an arch over both boxes.
proof fn bridges_over(terrain: Terrain, toward: Side, pin: Line?) {
  require terrain.has_ways_around() and terrain.is_target_beyond(toward)
  require pin?.axis != toward.axis
  claim terrain.has_course(pin)

  over = low_side(toward.axis.other())
  (from, to) = (terrain.foot(terrain.source, over), terrain.foot(terrain.target, over))
  foot_is_in_the_yard(terrain, terrain.source, over)
  foot_is_in_the_yard(terrain, terrain.target, over)
  arch_spans(terrain, from, to, over, pin)
  bridge_makes_a_course(terrain, terrain.arch(from, to, over, pin), over, over, pin)
}

// A pin that's along the way is taken in behind the source, where no box can be on it.
proof fn bridges_behind(terrain: Terrain, toward: Side, pin: Line) {
  require terrain.has_ways_around() and terrain.is_target_beyond(toward) and pin.axis == toward.axis
  claim terrain.has_course(pin)

  away = toward.opposite()
  from = terrain.foot(terrain.source, away)
  low = low_side(toward.axis.other())
  over = if pin.at < from.line(pin.axis).at { low } else { low.opposite() }
  to = terrain.foot(terrain.target, over)
  foot_is_in_the_yard(terrain, terrain.source, away)
  foot_is_in_the_yard(terrain, terrain.target, over)
  prove terrain.lines.has(terrain.beside(terrain.source.box, away))
  prove terrain.lines.has(terrain.ring(away)) and terrain.lines.has(terrain.ring(over))
  a = from.onto(terrain.ring(away))
  if pin == from.line(pin.axis) or (pin.at - terrain.ring(over).at) * over.sign >= 0 {
    level = if pin == from.line(pin.axis) { terrain.ring(over) } else { pin }
    (b, c) = (a.onto(level), to.onto(level))
    bridge = [step(from, a), step(a, b), step(b, c), step(c, to)]
    bridge_makes_a_course(terrain, bridge, away, over, pin)
  } else {
    b = a.onto(pin)
    c = b.onto(terrain.beside(terrain.source.box, away))
    (d, e) = (c.onto(terrain.ring(over)), to.onto(terrain.ring(over)))
    bridge = [step(from, a), step(a, b), step(b, c), step(c, d), step(d, e), step(e, to)]

    // It doubles back along the pin, and climbs beside the source to the ring.
    prove terrain.is_bridge(bridge, away, over, pin)

    // That makes a course, like the shorter bridge above.
    bridge_makes_a_course(terrain, bridge, away, over, pin)
  }
}
