// Laws about several calls. This file is only here for its proofs, and users can't import it.

import ./elbow { Connector, Coordinate, End, Options, Point, Rect, Saved, Spacing }

// Every edit but a segment's drag.
pub type Edit =
  | ends(End, End, List<Rect>?)
  | boxes(Rect, Rect, List<Rect>?)
  | obstacles(List<Rect>)
  | whole(Coordinate, Coordinate, List<Rect>?)
  | label(Point)
  | release
  | cancel
  | reset

// Until a segment is dragged, the grid changes nothing. Connectors that only differ in their grids
// begin the same, and each of these edits keeps them so.
pub fn begins_the_same(
  source: End,
  target: End,
  options: Options,
  grid: Spacing,
  obstacles: [Rect],
) -> ProofOnly<Bool> {
  claim result

  a = Connector(source, target, options, obstacles)
  b = Connector(source, target, Options { ..options, grid }, obstacles)
  proof_only(a.is_same_but_for_grid(b))
}

pub fn opens_the_same(
  saved: Saved,
  options: Options,
  grid: Spacing,
  obstacles: [Rect],
) -> ProofOnly<Bool> {
  claim result

  a: Connector? = Connector.restore(saved, options, obstacles) catch _ { none }
  b: Connector? = Connector.restore(saved, Options { ..options, grid }, obstacles) catch _ { none }
  proof_only(
    if a is some(one) { b is some(other) and one.is_same_but_for_grid(other) } else { b is none }
  )
}

pub fn stays_the_same(edit a: Connector, edit b: Connector, change: Edit) -> Bool {
  proved require a.is_same_but_for_grid(b)
  claim result and a.is_same_but_for_grid(b)

  apply(edit a, change) == apply(edit b, change)
}

// Returns whether it succeeded.
fn apply(edit connector: Connector, change: Edit) -> Bool {
  match change {
    :ends(source, target, obstacles) => connector.drag_ends(source, target, obstacles)
    :boxes(source, target, obstacles) => connector.drag_boxes(source, target, obstacles)
    :obstacles(obstacles) => connector.drag_obstacles(obstacles)
    :whole(dx, dy, obstacles) => connector.drag_whole(dx, dy, obstacles) catch _ { return false }
    :label(pointer) => connector.drag_label(pointer)
    :release => connector.release()
    :cancel => connector.cancel()
    :reset => connector.reset()
  }

  true
}
