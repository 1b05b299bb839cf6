// A label is kept as a share of its connector's length, so it follows along as the route changes.

import ./geometry { Axis, Point, Share }
import ./path { Path, Segment, is_between, length_of }

// Where to draw a label. `axis` is the way that its segment runs, for turning or offsetting it.
pub data Label { point: Point, segment: Size, axis: Axis }

internal spec fn length(segments: [Segment]) -> Int { segments.sum(segment => segment.length()) }

// How far along these segments a label is.
internal spec fn distance_to(label: Label, segments: [Segment]) -> Int {
  from = segments.get(label.segment)?.from else return 0
  length(segments[..label.segment])
    + (label.point.x - from.x).abs()
    + (label.point.y - from.y).abs()
}

internal fn label_at(path: Path, share: Share) -> Label {
  require path.points.size >= 2
  claim result.segment < path.points.size - 1
  claim is_between(result.point, path.points[result.segment], path.points[result.segment + 1])
  claim distance_to(result, path.segments()) == length(path.segments()) * share.part / share.whole

  var left = share.of_length(path.length())
  segments = path.segments()
  for i, segment in segments {
    invariant 0 <= left <= segments[i..].sum(each => each.length()) and i < segments.size
    invariant length(segments[..i]) + left == length(segments) * share.part / share.whole

    if left <= segment.length() {
      return Label { point: segment.point_at(left), segment: i, axis: segment.axis() }
    }

    left -= segment.length()
  }

  never
}

// Returns the share of the way along the path at which it comes nearest to the pointer.
internal fn share_nearest(path: Path, pointer: Point) -> Share {
  require path.points.size >= 2

  segments = path.segments()
  i = segments.find_min_by(segment => segment.nearest(pointer).squared_distance(pointer)) else never
  (from, nearest) = (segments[i].from, segments[i].nearest(pointer))
  before = length_of(segments[..i])
  Share {
    part: before + (nearest.x - from.x).abs() + (nearest.y - from.y).abs(),
    whole: path.length(),
  }
}
