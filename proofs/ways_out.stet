// Why the terrain's lines are enough to get from any end that has a way out to the outer ring.

part of terrain

// A segment is clear if it keeps out of both boxes. If no route could, every segment counts as
// clear, so that one argument shows both that there's always a route, and that it keeps out if it
// can.
internal spec fn Terrain.is_clear(self, segment: Segment) -> Bool {
  not can_keep_out(@source, @target) or keeps_out(segment, @source.box, @target.box)
}

// All of the line is clear.
internal spec fn Terrain.is_free(self, line: Line) -> Bool {
  not can_keep_out(@source, @target)
    or not (@source.box.along(line.axis.other()).has_inside(line.at)
      or @target.box.along(line.axis.other()).has_inside(line.at))
}

internal spec fn Terrain.ring(self, side: Side) -> Line {
  ring(@source.box, @target.box, side, @margin)
}

spec fn Terrain.border(self, box: Rect, other: Rect, side: Side) -> Line {
  border(
    margin_along(box, other, side.axis, @margin, narrowest_gap(@source, @target, @margin)),
    side,
  )
}

// Going straight out from this port leads clear to a free line.
internal spec fn Terrain.is_exit(self, port: Port, line: Line) -> Bool {
  corner = port.point.onto(line)
  @lines.has(line)
    and @is_free(line)
    and line.axis != port.side.axis
    and port.faces(corner)
    and @is_clear(Segment { from: port.point, to: corner })
}

internal spec fn Terrain.has_exit(self, port: Port) -> Bool {
  any line in @lines { @is_exit(port, line) }
}

internal spec fn Terrain.has_goal(self, point: Point, side: Side) -> Bool {
  @target.has_port(point, side) and not @is_taken(point)
}

internal spec fn Terrain.has_goal_on(self, side: Side) -> Bool {
  @target.allows(side) and not @is_taken(@target.port(side).point)
}

internal spec fn Terrain.is_goal_of(self, last: Segment) -> Bool {
  @has_goal(last.to, last.heading().opposite())
}

// The source is fixed to one of the sides that it had, and there's still room to untangle.
internal spec fn Terrain.is_one_side_of(self, whole: Terrain) -> Bool {
  opaque
  @source.attachment is :fixed(side, _)
    and whole.source.allows(side)
    and @source == whole.source.fixed_to(side)
    and @target == whole.target
    and share_a_box(@source, @target)
    and @has_room()
}

internal proof fn each_end_has_an_exit(terrain: Terrain) {
  claim any side: Side {
    terrain.source.allows(side) and terrain.has_exit(terrain.source.port(side))
  }

  claim any side: Side {
    terrain.has_goal_on(side) and terrain.has_exit(terrain.target.port(side))
  }

  has_an_exit(terrain, terrain.source, terrain.target)
  has_an_exit(terrain, terrain.target, terrain.source)

  // On one box, some point isn't taken, and every port leads straight to the ring.
  prove every side: Side {
    if terrain.source.box == terrain.target.box and terrain.target.allows(side) {
      terrain.is_exit(terrain.target.port(side), terrain.ring(side))
    }
  }
}

proof fn has_an_exit(terrain: Terrain, end: End, other: End) {
  require (end == terrain.source and other == terrain.target)
    or (end == terrain.target and other == terrain.source)
  claim any side: Side { end.allows(side) and terrain.has_exit(end.port(side)) }

  prove every side: Side {
    if is_way_out(terrain, end, other, side) {
      terrain.has_exit(end.port(side))
        or (end.allows(side.opposite()) and terrain.has_exit(end.port(side.opposite())))
    }
  } by {
    way_out_leads_to_an_exit(terrain, end, other, side)
  }
}

spec fn is_way_out(terrain: Terrain, end: End, other: End, side: Side) -> Bool {
  end.allows(side)
    and not (can_keep_out(terrain.source, terrain.target) and is_buried(end.port(side), other.box))
}

// If the other box is straight ahead, a fixed end can turn in the gap, and a floating one can leave
// by its opposite side.
proof fn way_out_leads_to_an_exit(terrain: Terrain, end: End, other: End, side: Side) {
  require (end == terrain.source and other == terrain.target)
    or (end == terrain.target and other == terrain.source)
  require is_way_out(terrain, end, other, side)
  claim terrain.has_exit(end.port(side))
    or (end.allows(side.opposite()) and terrain.has_exit(end.port(side.opposite())))

  port = end.port(side)
  if terrain.is_clear(Segment { from: port.point, to: port.point.onto(terrain.ring(side)) }) {
    // Nothing is in the way of the ring.
    prove terrain.is_exit(port, terrain.ring(side))
  } else if end.attachment == :floating {
    prove terrain.is_exit(end.port(side.opposite()), terrain.ring(side.opposite()))
  } else {
    prove terrain.is_exit(port, terrain.border(other.box, end.box, side.opposite()))
  }
}

// The left or top side, whichever a line with this axis runs toward.
internal spec fn low_side(axis: Axis) -> Side {
  if axis == :horizontal { :left } else { :top }
}

// The margin's outermost line on the left or the top. It's free, and lies inside the ring.
internal spec fn Terrain.rim(self, axis: Axis) -> Line {
  first = @border(@source.box, @target.box, low_side(axis))
  second = @border(@target.box, @source.box, low_side(axis))
  if first.at < second.at { first } else { second }
}

// Wherever a line crosses the rim, it leads clear out to the ring.
internal proof fn rim_has_an_exit(terrain: Terrain, point: Point, axis: Axis) {
  claim terrain.lines.has(terrain.rim(axis)) and terrain.is_free(terrain.rim(axis))
  claim terrain.rim(axis).axis == axis.other()
  claim every side: Side { terrain.rim(axis) != terrain.ring(side) }
  claim terrain.has_exit(Port { point: point.onto(terrain.rim(axis)), side: low_side(axis) })

  prove terrain.is_exit(
    Port { point: point.onto(terrain.rim(axis)), side: low_side(axis) },
    terrain.ring(low_side(axis)),
  )
}

internal proof fn ring_is_free(terrain: Terrain) {
  claim every side: Side {
    terrain.is_free(terrain.ring(side)) and terrain.ring(side) != terrain.ring(side.opposite())
  }
}

// Boxes that don't touch leave each end a way out, and so does one box.
internal proof fn ends_can_keep_out(source: End, target: End) {
  claim if distance_between(source.box, target.box) > 0 or source.box == target.box {
    can_keep_out(source, target)
  }
}
