// A label is kept as a share of its connector's length, so it follows along as the route changes.

import ./geometry { Axis, Point, Share }
import ./path { Path, is_between }

// Where to draw a label. `axis` is the way that its segment runs, for turning or offsetting it.
pub data Label { point: Point, segment: Size, axis: Axis }

internal fn label_at(path: Path, share: Share) -> Label {
  require path.points.size >= 2
  claim result.segment < path.points.size - 1
  claim is_between(result.point, path.points[result.segment], path.points[result.segment + 1])

  var left = share.of_length(path.length())
  for i, segment in path.segments() {
    if left <= segment.length() {
      return Label { point: segment.point_at(left), segment: i, axis: segment.axis() }
    }

    left -= segment.length()
  }

  panic("a share of the length can't be more than all of it")
}

// Returns the share of the way along the path at which it comes nearest to the pointer.
internal fn share_nearest(path: Path, pointer: Point) -> Share {
  require path.points.size >= 2

  segments = path.segments()
  i = segments.find_min_by(segment => segment.nearest(pointer).squared_distance(pointer))
    else panic("a path with two points has a segment")
  (from, nearest) = (segments[i].from, segments[i].nearest(pointer))
  before = segments[..i].sum(segment => segment.length())
  Share {
    part: before + (nearest.x - from.x).abs() + (nearest.y - from.y).abs(),
    whole: path.length(),
  }
}
