// When a box is in the way of a hand-placed segment.

import ./geometry { Coordinate, Line, Rect, Span }
import ./terrain { Margin }

// Whether a box lands on this stretch of a line, and the boxes and their margins leave none of it
// free. A segment that's only partly covered can stay, since the route can leave it early.
internal fn is_covered(line: Line, span: Span, a: Rect, b: Rect, margin: Margin) -> Bool {
  claim if result { lies_on(line, span, a) or lies_on(line, span, b) }

  lands = [a, b].any(box => is_on(line, box) and box.along(line.axis).overlap(span) > 0)
  var blocked =
    [a, b].filter(box => is_on(line, box)).map(box => box.along(line.axis).widened(margin))
  if blocked is [first, second] and first.meets(second) { blocked = [first.joined(second)] }
  lands and blocked.any(stretch => stretch.has(span.low) and stretch.has(span.high))
}

fn is_on(line: Line, box: Rect) -> Bool { box.along(line.axis.other()).has(line.at) }

// Whether this stretch of a line runs through the box or along its outline.
internal spec fn lies_on(line: Line, span: Span, box: Rect) -> Bool {
  (right, bottom) = (box.x + box.width, box.y + box.height)
  match line.axis {
    :horizontal => box.y <= line.at <= bottom and span.low < right and box.x < span.high
    :vertical => box.x <= line.at <= right and span.low < bottom and box.y < span.high
  }
}

// Returns where a dragged segment comes to rest. If a box would cover it, that's the nearest
// position that's a margin away from a box and isn't covered.
internal fn resting_position(
  line: Line,
  span: Span,
  a: Rect,
  b: Rect,
  margin: Margin,
) -> Coordinate {
  claim if not lies_on(line, span, a) and not lies_on(line, span, b) { result == line.at }

  if not is_covered(line, span, a, b, margin) { return line.at }
  (first, second) =
    (a.along(line.axis.other()).widened(margin), b.along(line.axis.other()).widened(margin))

  // A line beyond both boxes can't be covered.
  prove not is_covered(Line { ..line, at: min(first.low, second.low) }, span, a, b, margin)
  [first.low, first.high, second.low, second.high]
      .filter(at => not is_covered(Line { ..line, at }, span, a, b, margin))
      .min_by(at => (at - line.at).abs())
    else never
}
