// However near two boxes are, someone can shape the connector in the gap between them.

import elbow { Connector, End, Options, Rect, Share, Side }
import random { Rng }
import ./helpers { only_placed, slide }
import ./rules { Piece, expect_sound, loop_count, pieces }

// A box that's `along` in the direction that this side faces, and lies from 0 to 20 across it.
fn box_at(side: Side, along: Int) -> Rect {
  start = along * side.sign - (if side.sign > 0 { 0 } else { 10 })
  match side.axis {
    :horizontal => Rect { x: start, y: 0, width: 10, height: 20 }
    :vertical => Rect { x: 0, y: start, width: 20, height: 10 }
  }
}

fn end_on(edit rng: Rng, box: Rect, side: Side) -> End {
  if rng.below(2) == 0 { return End { box } }
  End { box, attachment: :fixed(side, Share { part: 1, whole: 2 }) }
}

// The connector is no more than a U, whose base is still across from the gap.
fn expect_simple(connector: Connector, gap: Piece) {
  expect_sound(connector)
  expect connector.points().size - 2 <= 4 and loop_count(connector) == 0
  placed = only_placed(connector)
  expect placed.low < gap.high and gap.low < placed.high
}

// Two segments only fit side by side in a gap of 3 or more.
fn pull_and_move(edit rng: Rng) {
  (side, margin) = (Side.all[rng.below(4)], 1 + rng.below(8))
  first = box_at(side, 13 + rng.below(4 * margin))
  (source, target) =
    (end_on(edit rng, box_at(side, 0), side), end_on(edit rng, first, side.opposite()))
  var connector = Connector(source, target, Options { margin, snap: 0 })
  [gap] = pieces(connector) else panic("not straight")
  slide(edit connector, 0, gap.at + [1, -1][rng.below(2)] * (1 + rng.below(30)))
  expect_simple(connector, gap)

  // It's the same when the gap changes under a segment that's already placed.
  moved = box_at(side, 13 + rng.below(3 * margin))
  connector.drag_boxes(source.box, moved)
  if connector.handles().any(handle => handle.is_hand_placed) {
    expect_simple(connector, pieces(Connector(source, End { ..target, box: moved }))[0])
  }
}

test "a pulled segment stays across from the gap, however wide that is" (seed: u64) {
  var rng = random.new(seed)
  for _ in 0..10 { pull_and_move(edit rng) }
}
