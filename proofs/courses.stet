// Why one pin never forces a loop, where the boxes are more than two margins apart.
//
// A course has three parts. From each port, a stub goes around its own box until it can head off in
// a chosen direction. Between the two stubs is a bridge, which takes in the pin and keeps away from
// both boxes.

part of terrain

// Two stubs of two segments each, and a bridge of six.
internal const longest_course = 10

// A route with no loop, on the terrain's lines and the pin, that keeps out of both boxes.
internal spec fn Terrain.is_course(self, course: [Segment], pin: Line?) -> Bool {
  opaque
  0 < course.size <= longest_course
    and is_simple(course)
    and course[0].leaves(@source)
    and course[course.size - 1].enters(@target)
    and (every segment in course {
      @may_use(segment, pin) and keeps_out(segment, @source.box, @target.box)
    })
    and takes_in(course, pin)
}

internal spec fn Terrain.has_course(self, pin: Line?) -> Bool {
  any course: List<Segment> { @is_course(course, pin) }
}

// Each segment turns into the next, and meets no other.
internal spec fn is_simple(segments: [Segment]) -> Bool {
  (every segment in segments { segment.is_straight() })
    and (every i in 1..segments.size { segments[i - 1].turns_into(segments[i]) })
    and every i in 0..segments.size {
      every j in i + 2..segments.size { not segments[i].meets(segments[j]) }
    }
}

spec fn Terrain.may_use(self, segment: Segment, pin: Line?) -> Bool {
  @lines.has(segment.line()) or segment.line() == pin
}

spec fn takes_in(segments: [Segment], pin: Line?) -> Bool {
  pin is none or any segment in segments { segment.line() == pin }
}

spec fn Terrain.is_roomy(self) -> Bool { distance_between(@source.box, @target.box) > 2 * @margin }

// The line that's a margin out from one side of a box.
spec fn beside(box: Rect, side: Side, margin: Margin) -> Line {
  Line { axis: side.axis.other(), at: box.edge(side).at + side.sign * margin }
}

spec fn step(from: Point, to: Point) -> Segment { Segment { from, to } }

// A box and its margin, less the outline on one side. It's given as a diagonal.
spec fn yard(box: Rect, open: Side, margin: Margin) -> Segment {
  step(
    Point {
      x: box.x - margin + (if open == :left { 1 } else { 0 }),
      y: box.y - margin + (if open == :top { 1 } else { 0 }),
    },
    Point {
      x: box.x + box.width + margin - (if open == :right { 1 } else { 0 }),
      y: box.y + box.height + margin - (if open == :bottom { 1 } else { 0 }),
    },
  )
}

spec fn is_in(point: Point, yard: Segment) -> Bool { is_between(point, yard.from, yard.to) }

spec fn Terrain.has_end(self, end: End) -> Bool { end == @source or end == @target }

spec fn first_port(end: End) -> Port {
  end.port(if end.attachment is :fixed(side, _) { side } else { :left })
}

// The way from an end's port to where it can head off in this direction.
spec fn stub(end: End, heading: Side, margin: Margin) -> [Segment] {
  port = first_port(end)
  out = port.point.onto(beside(end.box, port.side, margin))
  if port.side == heading { return [] }
  if port.side != heading.opposite() { return [step(port.point, out)] }
  [
    step(port.point, out),
    step(out, out.onto(beside(end.box, low_side(heading.axis.other()), margin))),
  ]
}

spec fn foot(end: End, heading: Side, margin: Margin) -> Point {
  opaque
  stub(end, heading, margin).last()?.to else first_port(end).point
}

proof fn margins_are_whole(terrain: Terrain, end: End) {
  require terrain.is_roomy() and terrain.has_end(end)
  claim every side: Side { terrain.lines.has(beside(end.box, side, terrain.margin)) }
}

proof fn foot_is_in_the_yard(end: End, heading: Side, margin: Margin) {
  claim is_in(foot(end, heading, margin), yard(end.box, heading, margin))
}

// The stub and then the ray leave the end soundly, and the stub stays in the yard.
spec fn Terrain.is_way_off(self, end: End, stub: [Segment], ray: Segment, yard: Segment) -> Bool {
  way = stub + [ray]
  is_simple(way)
    and way[0].leaves(end)
    and (every segment in way {
      @lines.has(segment.line()) and keeps_out(segment, end.box, end.box)
    })
    and every segment in stub { is_in(segment.from, yard) and is_in(segment.to, yard) }
}

proof fn stub_is_a_way_off(terrain: Terrain, end: End, heading: Side, ray: Segment) {
  require terrain.is_roomy() and terrain.has_end(end)
  require ray.is_straight()
    and ray.from == foot(end, heading, terrain.margin)
    and ray.heading() == heading
  claim terrain.is_way_off(
    end,
    stub(end, heading, terrain.margin),
    ray,
    yard(end.box, heading, terrain.margin),
  )

  margins_are_whole(terrain, end)
  prove terrain.lines.has(first_port(end).line())
  prove terrain.is_way_off(
    end,
    stub(end, heading, terrain.margin),
    ray,
    yard(end.box, heading, terrain.margin),
  ) by {
    cases heading
    cases first_port(end).side
  }
}

// The bridge heads off from the source's foot one way, and comes back to the target's from another.
spec fn Terrain.is_bridge(self, bridge: [Segment], off: Side, back: Side, pin: Line?) -> Bool {
  last = bridge.size - 1
  bridge.size >= 2
    and is_simple(bridge)
    and bridge[0].from == foot(@source, off, @margin)
    and bridge[0].heading() == off
    and bridge[last].to == foot(@target, back, @margin)
    and bridge[last].heading() == back.opposite()
    and (every i in 1..bridge.size { not bridge[i].meets(yard(@source.box, off, @margin)) })
    and (every i in 0..last { not bridge[i].meets(yard(@target.box, back, @margin)) })
    and (every i in 1..last { @may_use(bridge[i], pin) })
    and takes_in(bridge, pin)
}

spec fn flipped(segment: Segment) -> Segment { step(segment.to, segment.from) }

spec fn backward(segments: [Segment]) -> [Segment] { segments.reversed().map(flipped) }

proof fn chains_join(a: [Segment], b: [Segment]) {
  require is_simple(a) and is_simple(b)
  require a.is_empty() or b.is_empty() or a[a.size - 1].turns_into(b[0])
  require every i in 0..a.size {
    every j in 0..b.size { (i == a.size - 1 and j == 0) or not a[i].meets(b[j]) }
  }

  claim is_simple(a + b)
}

proof fn bridge_makes_a_course(
  terrain: Terrain,
  bridge: [Segment],
  off: Side,
  back: Side,
  pin: Line?,
) {
  require terrain.is_roomy() and bridge.size <= 6 and terrain.is_bridge(bridge, off, back, pin)
  claim terrain.has_course(pin)

  (source, target, margin) = (terrain.source, terrain.target, terrain.margin)
  stub_is_a_way_off(terrain, source, off, bridge[0])

  // Seen from the target, the bridge's last segment is a ray too.
  stub_is_a_way_off(terrain, target, back, flipped(bridge[bridge.size - 1]))
  parts_make_a_course(
    terrain,
    stub(source, off, margin),
    bridge,
    stub(target, back, margin),
    off,
    back,
    pin,
  )
}

proof fn parts_make_a_course(
  terrain: Terrain,
  first: [Segment],
  bridge: [Segment],
  last: [Segment],
  off: Side,
  back: Side,
  pin: Line?,
) {
  spec near = yard(terrain.source.box, off, terrain.margin)
  spec far = yard(terrain.target.box, back, terrain.margin)

  require terrain.is_roomy() and terrain.is_bridge(bridge, off, back, pin)
  require first.size <= 2 and bridge.size <= 6 and last.size <= 2
  require terrain.is_way_off(terrain.source, first, bridge[0], near)
  require terrain.is_way_off(terrain.target, last, flipped(bridge[bridge.size - 1]), far)

  claim terrain.has_course(pin)

  rest = backward(last)
  course = first + bridge + rest
  prove not near.meets(far)
  prove is_simple(first) and is_simple(rest)
  chains_join(first, bridge)
  chains_join(first + bridge, rest)
  prove course[0].leaves(terrain.source)
  prove course[course.size - 1].enters(terrain.target)
  prove every segment in first {
    terrain.may_use(segment, pin) and keeps_out(segment, terrain.source.box, terrain.target.box)
  }

  prove every segment in bridge {
    terrain.may_use(segment, pin) and keeps_out(segment, terrain.source.box, terrain.target.box)
  }

  prove every segment in rest {
    terrain.may_use(segment, pin) and keeps_out(segment, terrain.source.box, terrain.target.box)
  }

  prove terrain.is_course(course, pin)
}

// The target is more than two margins beyond this side of the source.
spec fn Terrain.is_target_beyond(self, side: Side) -> Bool {
  (@target.box.edge(side.opposite()).at - @source.box.edge(side).at) * side.sign > 2 * @margin
}

// The line that's a margin out from whichever box is the farther on this side.
spec fn Terrain.hull(self, side: Side) -> Line {
  (a, b) = (beside(@source.box, side, @margin), beside(@target.box, side, @margin))
  if (a.at - b.at) * side.sign > 0 { a } else { b }
}

internal proof fn one_pin_has_a_course(terrain: Terrain, pin: Line?) {
  require distance_between(terrain.source.box, terrain.target.box) > 2 * terrain.margin
  claim terrain.has_course(pin)

  toward = Side.all.first_where(side => terrain.is_target_beyond(side)) else never
  over = low_side(toward.axis.other())
  (from, to) =
    (foot(terrain.source, over, terrain.margin), foot(terrain.target, over, terrain.margin))
  if pin is some(line) and line.axis == toward.axis {
    bridges_behind(terrain, toward, line)
  } else if pin is some(line) and line != from.line(over.axis) and line != to.line(over.axis) {
    bridges_in_two_levels(terrain, toward, line)
  } else {
    bridges_over(terrain, toward, pin)
  }
}

// With no pin, or one that a stub leads along, the bridge goes straight over both boxes.
proof fn bridges_over(terrain: Terrain, toward: Side, pin: Line?) {
  spec over = low_side(toward.axis.other())
  spec from = foot(terrain.source, over, terrain.margin)
  spec to = foot(terrain.target, over, terrain.margin)

  require terrain.is_target_beyond(toward)
  require pin is none or pin == from.line(over.axis) or pin == to.line(over.axis)

  claim terrain.has_course(pin)

  foot_is_in_the_yard(terrain.source, over, terrain.margin)
  foot_is_in_the_yard(terrain.target, over, terrain.margin)
  (a, b) = (from.onto(terrain.ring(over)), to.onto(terrain.ring(over)))
  bridge = [step(from, a), step(a, b), step(b, to)]
  bridge_makes_a_course(terrain, bridge, over, over, pin)
}

// A pin that's across the way takes the bridge from one level to another, above both boxes.
proof fn bridges_in_two_levels(terrain: Terrain, toward: Side, pin: Line) {
  spec over = low_side(toward.axis.other())
  spec from = foot(terrain.source, over, terrain.margin)
  spec to = foot(terrain.target, over, terrain.margin)

  require terrain.is_target_beyond(toward) and pin.axis == over.axis
  require pin != from.line(over.axis) and pin != to.line(over.axis)

  claim terrain.has_course(pin)

  foot_is_in_the_yard(terrain.source, over, terrain.margin)
  foot_is_in_the_yard(terrain.target, over, terrain.margin)
  is_behind = (pin.at - from.along(toward.axis)) * toward.sign < 0
  (low, high) = (terrain.hull(over), terrain.ring(over))
  prove terrain.lines.has(low) and terrain.lines.has(high)
  (a, d) = if is_behind { (from.onto(low), to.onto(high)) } else { (from.onto(high), to.onto(low)) }
  (b, c) = (a.onto(pin), d.onto(pin))
  bridge = [step(from, a), step(a, b), step(b, c), step(c, d), step(d, to)]
  bridge_makes_a_course(terrain, bridge, over, over, pin)
}

// A pin that's along the way is taken in behind the source, where no box can be on it.
proof fn bridges_behind(terrain: Terrain, toward: Side, pin: Line) {
  require terrain.is_target_beyond(toward) and pin.axis == toward.axis
  claim terrain.has_course(pin)

  away = toward.opposite()
  from = foot(terrain.source, away, terrain.margin)
  low = low_side(toward.axis.other())
  over = if pin.at < from.line(pin.axis).at { low } else { low.opposite() }
  to = foot(terrain.target, over, terrain.margin)
  foot_is_in_the_yard(terrain.source, away, terrain.margin)
  foot_is_in_the_yard(terrain.target, over, terrain.margin)
  margins_are_whole(terrain, terrain.source)
  a = from.onto(terrain.ring(away))
  if pin == from.line(pin.axis) or (pin.at - terrain.ring(over).at) * over.sign >= 0 {
    level = if pin == from.line(pin.axis) { terrain.ring(over) } else { pin }
    (b, c) = (a.onto(level), to.onto(level))
    bridge = [step(from, a), step(a, b), step(b, c), step(c, to)]
    bridge_makes_a_course(terrain, bridge, away, over, pin)
  } else {
    b = a.onto(pin)
    c = b.onto(beside(terrain.source.box, away, terrain.margin))
    (d, e) = (c.onto(terrain.ring(over)), to.onto(terrain.ring(over)))
    bridge = [step(from, a), step(a, b), step(b, c), step(c, d), step(d, e), step(e, to)]

    // It doubles back along the pin, and climbs beside the source to the ring.
    bridge_makes_a_course(terrain, bridge, away, over, pin)
  }
}
