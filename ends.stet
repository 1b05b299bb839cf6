// Where a connector may meet its boxes.

import ./geometry { Coordinate, Line, Point, Position, Rect, Share, Side, half }

// A floating end uses the middle of whichever side suits the route. A fixed one stays on its side,
// at a share of the way from that side's left or top, even if the box is resized.
pub type Attachment = floating | fixed(Side, Share)

pub data End { box: Rect, attachment: Attachment = :floating }

// A point on a box's outline, and the side that the connector leaves by.
internal data Port { point: Point, side: Side }

// The line that the connector's end segment runs along.
internal fn Port.line(self) -> Line { @point.line(@side.axis) }

// Whether a point is straight out from this port.
internal fn Port.faces(self, point: Point) -> Bool {
  axis = @side.axis
  point.line(axis) == @line() and (point.along(axis) - @point.along(axis)).sign() == @side.sign
}

// The fewest bends and the least length that could bring a route in to this port, from a point
// where it's heading this way.
internal fn Port.least_to_come(self, from: Point, heading: Side) -> (Int, Int) {
  across = @side.axis.other()
  outward = (from.along(@side.axis) - @point.along(@side.axis)) * @side.sign
  sideways = @point.along(across) - from.along(across)
  bends = if heading == @side {
    if sideways != 0 { 2 } else { 4 }
  } else if heading.axis == across {
    if outward > 0 and sideways * heading.sign >= 0 { 1 } else { 3 }
  } else if sideways == 0 and outward >= 0 {
    0
  } else {
    if outward > 0 { 2 } else { 4 }
  }

  (bends, outward.abs() + sideways.abs())
}

internal fn End.allows(self, side: Side) -> Bool {
  match @attachment {
    :floating => true
    :fixed(only, _) => side == only
  }
}

internal fn End.port(self, side: Side) -> Port {
  proved require @allows(side)
  claim result.side == side and is_attached(self, result)

  share = if @attachment is :fixed(_, fixed) { fixed } else { half }
  span = @box.along(side.axis.other())
  line = Line { axis: side.axis, at: span.low + share.of_length(span.length()) }
  Port { point: Point { x: 0, y: 0 }.onto(line).onto(@box.edge(side)), side }
}

// The port on this side, or else the one that the end is fixed to.
internal fn End.port_preferring(self, side: Side) -> Port {
  @port(if @attachment is :fixed(only, _) { only } else { side })
}

internal fn End.has_port(self, point: Point, side: Side) -> Bool {
  @allows(side) and @port(side).point == point
}

// Whether the end could leave this point in the opposite direction, but not in this one.
internal fn End.faces_away(self, point: Point, heading: Side) -> Bool {
  @has_port(point, heading.opposite()) and not @has_port(point, heading)
}

// Returns the ports that a route may choose from.
internal fn End.ports(self) -> List<Port> {
  claim every port in result { @has_port(port.point, port.side) }
  claim every side: Side {
    if @allows(side) { result.has(@port(side)) }
  }

  Side.all.filter(side => @allows(side)).map(side => @port(side))
}

internal fn End.has_point_besides(self, point: Point) -> Bool {
  claim result == any side: Side { @allows(side) and @port(side).point != point }

  @ports().any(port => port.point != point)
}

// Fixes a floating end to its port on one side.
internal fn End.fixed_to(self, side: Side) -> End {
  if @attachment == :floating { End { ..self, attachment: :fixed(side, half) } } else { self }
}

// Returns none if the box would be out of range.
internal fn End.shifted(self, dx: Coordinate, dy: Coordinate) -> End? {
  End {
    ..self,
    box: Rect { ..@box, x: try Position.of(@box.x + dx), y: try Position.of(@box.y + dy) },
  }
}

// What it means for an end to be attached. It shares no code with End.port, which it judges.
internal spec fn is_attached(end: End, port: Port) -> Bool {
  box = end.box
  (is_right_side, part, whole) = match end.attachment {
    :floating => (true, 1, 2)
    :fixed(side, share) => (side == port.side, share.part, share.whole)
  }

  x = box.x + box.width * part / whole
  y = box.y + box.height * part / whole
  is_right_side and match port.side {
    :left => port.point.x == box.x and port.point.y == y
    :right => port.point.x == box.x + box.width and port.point.y == y
    :top => port.point.x == x and port.point.y == box.y
    :bottom => port.point.x == x and port.point.y == box.y + box.height
  }
}

// Both ends are on one box, and it offers them two different points.
internal fn share_a_box(source: End, target: End) -> Bool {
  claim result
    == (source.box == target.box and any from: Side {
      any to: Side {
        source.allows(from)
          and target.allows(to)
          and source.port(from).point != target.port(to).point
      }
    })

  source.box == target.box and source.ports().any(port => target.has_point_besides(port.point))
}

// Whether the first step out from a port would be inside this box.
internal spec fn is_buried(port: Port, box: Rect) -> Bool {
  Point { x, y } = port.point
  (right, bottom) = (box.x + box.width, box.y + box.height)
  match port.side {
    :right => box.x <= x < right and box.y < y < bottom
    :left => box.x < x <= right and box.y < y < bottom
    :bottom => box.y <= y < bottom and box.x < x < right
    :top => box.y < y <= bottom and box.x < x < right
  }
}

// Whether each end has a way out, by a port that isn't buried in the other end's box.
internal spec fn can_keep_out(source: End, target: End) -> Bool {
  opaque
  (any side: Side {
    source.allows(side) and not is_buried(source.port(side), target.box)
  })
    and any side: Side {
      target.allows(side) and not is_buried(target.port(side), source.box)
    }
}
