// The diagram's other boxes: which of them count, and which a connector hits.

import ./geometry { Area, Line, Point, Rect, Span }
import ./guides { Guide, Pin }
import ./path { Path, Segment, is_between }
import ./route { Run }
import ./terrain { Margin }

// A swimlane or a group around one of the connector's boxes isn't in its way, and nor is a box's
// own content, or the box itself.
fn is_left_out(obstacle: Rect, a: Rect, b: Rect) -> Bool {
  claim result == (are_nested(obstacle, a) or are_nested(obstacle, b))

  area = obstacle.area()
  [a.area(), b.area()].any(own => own.contains(area) or area.contains(own))
}

// The obstacles that one reroute goes round, and the pins whose places narrow their margins.
internal data Obstacles { boxes: List<Rect>, pins: List<Pin> }

// Whoever placed a segment on an obstacle wants it there.
internal fn Obstacles.new(all: [Rect], a: Rect, b: Rect, guides: [Guide]) -> Obstacles {
  pins = guides.filter_map(guide => guide.pin())
  places = pins.map(pin => pin.place_area())
  boxes = all.filter(box => {
    not is_left_out(box, a, b) and not places.any(place => place.meets(box.area()))
  })

  Obstacles { boxes, pins }
}

// Whether an obstacle is on this stretch of a line, or has its margin there. One that's beside a
// place on the line has had its margin narrowed to it.
internal fn Obstacles.block(self, line: Line, span: Span, margin: Margin) -> Bool {
  @boxes.any(box => {
    near = box.widened(margin - 1)
    line.area(span).meets(near)
      and (line.area(span).meets(box.area())
        or not @pins.any(pin => pin.line == line and pin.place_area().meets(near)))
  })
}

// Returns the positions in the list of the obstacles that a path hits.
internal fn hit_by(path: Path, obstacles: [Rect], a: Rect, b: Rect) -> List<Size> {
  claim every i in 1..result.size { result[i - 1] < result[i] }
  claim every i in result { i < obstacles.size }
  claim every i, obstacle in obstacles { result.has(i) == is_hit(obstacle, path.points, a, b) }

  segments = path.segments()
  var found = List<Size>()
  for i, obstacle in obstacles {
    if segments.any(segment => hits(segment, obstacle, a, b)) { found.push(i) }
  }

  found
}

// How many of these obstacles a route shares a point with.
internal fn count_hits(runs: [Run], obstacles: [Rect]) -> Size {
  obstacles.count(obstacle => runs.any(run => touches(run.segment, obstacle)))
}

// Whether a segment hits an obstacle, or is less than a margin away from it.
internal fn crowds(segment: Segment, obstacle: Rect, a: Rect, b: Rect, margin: Margin) -> Bool {
  segment.area().meets(obstacle.widened(margin - 1)) and not is_left_out(obstacle, a, b)
}

fn hits(segment: Segment, obstacle: Rect, a: Rect, b: Rect) -> Bool {
  touches(segment, obstacle) and not is_left_out(obstacle, a, b)
}

fn touches(segment: Segment, obstacle: Rect) -> Bool {
  claim result == share_a_point(segment.from, segment.to, obstacle)

  // If they share any point, they share this one.
  spec corner = Point {
    x: max(segment.left(), obstacle.x),
    y: max(segment.area().y.low, obstacle.y),
  }

  prove if segment.area().meets(obstacle.area()) {
    is_between(corner, segment.from, segment.to) and is_in(corner.x, corner.y, obstacle)
  }

  segment.area().meets(obstacle.area())
}

// What it means to be hit. It shares no code with the functions above, which it judges.
internal spec fn is_hit(obstacle: Rect, points: [Point], a: Rect, b: Rect) -> Bool {
  not are_nested(obstacle, a)
    and not are_nested(obstacle, b)
    and any i in 1..points.size { share_a_point(points[i - 1], points[i], obstacle) }
}

spec fn share_a_point(from: Point, to: Point, box: Rect) -> Bool {
  any point: Point { is_between(point, from, to) and is_in(point.x, point.y, box) }
}

spec fn are_nested(a: Rect, b: Rect) -> Bool { is_within(a, b) or is_within(b, a) }

spec fn is_within(inner: Rect, outer: Rect) -> Bool {
  is_in(inner.x, inner.y, outer) and is_in(inner.x + inner.width, inner.y + inner.height, outer)
}

spec fn is_in(x: Int, y: Int, box: Rect) -> Bool {
  box.x <= x <= box.x + box.width and box.y <= y <= box.y + box.height
}
