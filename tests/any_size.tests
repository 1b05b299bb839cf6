// Edits with generated boxes, pointers and options, up to the limits of their ranges.

import elbow { Connector, End, Options, Point, Rect, Spacing }
import ./rules { expect_hits_listed, expect_no_forbidden_loop, expect_sound }

// Generated values favor the very ends of their ranges.
type Edit =
  | ends(End, End)
  | segment(u8, Point)
  | whole(Point)
  | label(Point)
  | reset
  | obstacles(Few)

type Few = List<Rect> where it.size <= 4
type Edits = List<Edit> where it.size <= 8

fn apply(edit connector: Connector, change: Edit) {
  handles = connector.handles()
  match change {
    :ends(from, to) => connector.drag_ends(from, to)
    :segment(n, pointer) => connector.drag_segment(handles[Int(n) % handles.size], pointer)
    :whole(offset) => connector.drag_whole(offset.x, offset.y) catch _ { return }
    :label(pointer) => connector.drag_label(pointer)
    :obstacles(boxes) => connector.drag_obstacles(boxes)
    :reset => connector.reset()
  }
}

test "the rules hold at any size" (source: End, target: End, options: Options, edits: Edits) {
  var connector = Connector(source, target, options)
  for each_edit in edits {
    apply(edit connector, each_edit)
    expect_sound(connector)
    expect_no_forbidden_loop(connector)
    expect_hits_listed(connector)
    expect connector.label().segment < connector.handles().size
  }
}

test "the grid only changes a segment's drag" (
  source: End,
  target: End,
  grid: Spacing,
  edits: Edits,
) {
  var plain = Connector(source, target), gridded = Connector(source, target, Options { grid })
  for each_edit in edits {
    expect gridded.save() == plain.save()
    apply(edit plain, each_edit)
    if each_edit is :segment(_, _) {
      plain.release()
      gridded = Connector.restore(plain.save(), gridded.options, plain.obstacles())
    } else {
      apply(edit gridded, each_edit)
    }
  }

  expect gridded.save() == plain.save()
}
