// What each edit asks for, worked out from the pieces that were there before it.

import elbow { Connector, End, Share, Side }
import ./rules { Exit, Piece, exits, line_of, pieces }

// Where an end's segment would be if a floating end kept its side.
pub fn end_line(end: End, side: Side) -> Piece {
  half_way = End { ..end, attachment: :fixed(side, Share { part: 1, whole: 2 }) }
  line_of(exits(if end.attachment == :floating { half_way } else { end })[0])
}

// The same pieces, once each end segment that nobody placed has gone with its end.
pub fn stretched(before: [Piece], first: Piece, last: Piece) -> List<Piece> {
  var all = copy before
  if not before[0].is_hand_placed { all[0] = first }
  if not before[before.size - 1].is_hand_placed { all[before.size - 1] = last }
  all
}

// The same, but an end whose segment is hand-placed gets a new one.
pub fn reattached(before: [Piece], first: Piece, last: Piece) -> List<Piece> {
  var all = copy before
  all.insert(0, first)
  all.push(last)
  if not before[before.size - 1].is_hand_placed { all.remove(before.size) }
  if before.size > 1 and not before[0].is_hand_placed { all.remove(1) }
  all
}

pub fn slid(all: [Piece], held: Int, to: Int) -> List<Piece> {
  var moved = copy all
  moved[held] = Piece { ..all[held], at: to, is_hand_placed: true }
  moved
}

// Looks outward from the pointer, on the greater side first.
fn grid_line_near(pointer: Int, grid: Int) -> Int {
  for distance in 0..grid {
    for line in [pointer + distance, pointer - distance] {
      if line % grid == 0 { return line }
    }
  }

  panic("there's no grid line near {pointer}")
}

// The nearest positions where a piece would line up with a neighbor or an end, within the snap
// distance of the pointer or else of its grid line. If there are none, it's that line.
pub fn snap_positions(connector: Connector, held: Int, pointer: Int) -> List<Int> {
  all = pieces(connector)
  if pointer == all[held].at { return [pointer] }
  var ends = List<Exit>()
  if held <= 1 { ends += exits(connector.source()) }
  if held >= all.size - 2 { ends += exits(connector.target()) }
  others = [held - 2, held + 2].filter_map(i => all.get(i)) + ends.map(line_of)
  positions =
    others.filter(other => other.is_vertical == all[held].is_vertical).map(other => other.at)
  grid_line = grid_line_near(pointer, connector.options.grid)
  for from in [pointer, grid_line] {
    for distance in 0..=connector.options.snap {
      nearest = positions.filter(position => (position - from).abs() == distance)
      if not nearest.is_empty() { return nearest }
    }
  }

  [grid_line]
}
