// Random edits. Each one checks the rules that compare a connector with what it was before.

import elbow { Connector, End, Options, Rect }
import random { Rng }
import ./edit_model { end_line, reattached, slid, snap_positions, stretched }
import ./helpers { at, random_end, random_obstacles, rect }
import ./rules {
  Piece, distance_to_label, expect_kept, expect_margin_kept, expect_no_new_marks, gap_between,
  is_any_squeezed_out, is_squeezed_out, is_under_a_box, length, pieces,
}

fn nudged(edit rng: Rng, end: End, world: Int) -> End {
  (x, y) = (end.box.x + rng.below(9) - 4, end.box.y + rng.below(9) - 4)
  match rng.below(6) {
    0 => random_end(edit rng, world)
    1 | 2 => end
    else => End { ..end, box: Rect { ..end.box, x, y } }
  }
}

// Returns the pieces that the new route should follow, or none if some may have gone.
pub fn move_ends(edit rng: Rng, edit connector: Connector, world: Int) -> ignorable List<Piece>? {
  source = nudged(edit rng, connector.source(), world)
  var target = nudged(edit rng, connector.target(), world)

  // A connector from a box to itself mostly stays one.
  if connector.source().box == connector.target().box and rng.below(8) > 0 {
    target.box = source.box
  }

  before = pieces(connector)
  (first, last) =
    (end_line(source, connector.source_side()), end_line(target, connector.target_side()))
  (moved, wanted) = (stretched(before, first, last), reattached(before, first, last))
  corners = copy connector.points()
  is_moved = source != connector.source() or target != connector.target()
  connector.drag_ends(source, target)
  if is_moved { expect_margin_kept(connector, [], before) }
  expect connector.source() == source and connector.target() == target
  expect_kept(
    before,
    connector,
    i => is_under_a_box(before[i], connector) or is_squeezed_out(moved, i),
  )
  for i in 1..before.size {
    is_placed = [i - 1, i].all(n => {
      before[n].is_hand_placed
        and not is_under_a_box(before[n], connector)
        and not is_squeezed_out(moved, n)
    })

    // A bend between two hand-placed segments stays, if the boxes are well clear of it.
    bend = rect(corners[i].x, corners[i].y, 0, 0)
    is_clear =
      [source, target].all(end => gap_between(bend, end.box) > 2 * connector.options.margin)
    if is_placed and is_clear and connector.obstacles().is_empty() {
      expect connector.points().has(corners[i])
    }
  }

  expect_no_new_marks(before, connector, [])
  is_covered = before.any(piece => piece.is_hand_placed and is_under_a_box(piece, connector))
  if not is_moved or is_covered or is_any_squeezed_out(wanted) { none } else { wanted }
}

// Drags a piece, checks that it goes as if the pointer were where it should snap, and returns that.
fn drag_with_snap(edit connector: Connector, held: Int, pointer: Int) -> Int {
  positions = snap_positions(connector, held, pointer)
  var exact = Connector.restore(
    connector.save(),
    Options { ..connector.options, snap: 0, grid: 1 },
    connector.obstacles(),
  )
  handle = connector.handles()[held]
  connector.drag_segment(handle, at(pointer, pointer))
  if connector.options == exact.options { return pointer }
  for position in positions {
    exact.drag_segment(handle, at(position, position))
    if exact.save() == connector.save() { return position }
  }

  panic("the segment didn't snap to any of {positions}")
}

// Returns the same as move_ends.
pub fn slide_segment(
  edit rng: Rng,
  edit connector: Connector,
  world: Int,
) -> ignorable List<Piece>? {
  held = rng.below(connector.handles().size)
  slide_to(edit connector, held, rng.below(world + 20) - 8)
}

pub fn slide_to(edit connector: Connector, held: Size, pointer: Int) -> ignorable List<Piece>? {
  before = pieces(connector)
  to = drag_with_snap(edit connector, held, pointer)
  if to == before[held].at {
    expect pieces(connector) == before
    return none
  }

  wanted = slid(before, held, to)
  if not is_under_a_box(wanted[held], connector) {
    expect_kept(wanted, connector, i => is_squeezed_out(wanted, i), held, [wanted[held]])
    expect_no_new_marks(wanted, connector, [])
    expect_margin_kept(connector, [wanted[held]], before)
    return if is_any_squeezed_out(wanted) { none } else { wanted }
  }

  // It may have come to rest beside a box, and lined up with something there.
  margin = connector.options.margin
  positions = [connector.source().box, connector.target().box].flat_map(box => {
    (low, size) = if before[held].is_vertical { (box.x, box.width) } else { (box.y, box.height) }
    [to, low - margin, low + size + margin]
  })

  dragged = positions.map(position => slid(before, held, position)[held])
  expect_no_new_marks(before, connector, dragged)
  if pieces(connector) != before { expect_margin_kept(connector, dragged, before) }
  expect_kept(
    before,
    connector,
    i => i == held or positions.any(position => is_squeezed_out(slid(before, held, position), i)),
    held,
    dragged,
  )
  none
}

// Drops the label somewhere, and returns how far along it is, and the length of the whole. It's
// none if that's where the label was, which leaves it the share that it had.
pub fn move_label(edit rng: Rng, edit connector: Connector, world: Int) -> (Int, Int)? {
  (pointer, start) = (at(rng.below(world), rng.below(world)), connector.label().point)
  connector.drag_label(pointer)
  connector.release()
  if pointer == start { none } else { (distance_to_label(connector), length(connector)) }
}

pub fn move_obstacles(edit rng: Rng, edit connector: Connector, world: Int) {
  before = pieces(connector)
  connector.drag_obstacles(random_obstacles(edit rng, world, 8))
  expect_kept(before, connector, _ => false)
  expect_no_new_marks(before, connector, [])
}
