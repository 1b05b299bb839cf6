// A segment that's dragged into line with an end: when it keeps its mark, and that it stays there
// when a distant box moves.

import elbow { Connector, End, Options, Rect, Saved }
import random
import ./edit_model { slid }
import ./edits { slide_to }
import ./helpers {
  drawn, facing, far, first, fixed_on, hand_placed, placed_lines, random_end, random_obstacles,
  rect, slide,
}
import ./rules {
  Piece, counted, exits, expect_sound, is_in_line, is_on, is_squeezed_out, is_under_a_box, line_of,
  pieces, with_margin,
}

test "a segment that's lined up with a floating end stays there when a distant box moves" {
  var connector =
    Connector(fixed_on(first.box, :bottom), End { box: rect(180, 300, 120, 60) }, obstacles: [far])
  expect drawn(connector) == "60,60 60,330 180,330"
  slide(edit connector, 0, 240)
  expect drawn(connector) == "60,60 60,80 240,80 240,300" and placed_lines(connector) == ["x=240"]
  connector.drag_obstacles([Rect { ..far, x: 910 }])
  expect drawn(connector) == "60,60 60,80 240,80 240,300" and placed_lines(connector) == ["x=240"]
  connector.reset()
  expect drawn(connector) == "60,60 60,330 180,330"
}

test "a segment that's lined up with a fixed end keeps its mark if a reroute would leave a stub" {
  var connector =
    Connector(fixed_on(rect(70, 0, 120, 60), :bottom), fixed_on(rect(0, 130, 120, 60), :right))
  expect drawn(connector) == "130,60 130,95 140,95 140,160 120,160"
  slide(edit connector, 2, 130)
  expect drawn(connector) == "130,60 130,160 120,160" and hand_placed(connector) == [0]
  connector.drag_obstacles([rect(900, 900, 120, 60)])
  expect drawn(connector) == "130,60 130,160 120,160" and hand_placed(connector) == [0]
}

test "a lined-up segment that would stay there anyway loses its mark" {
  var connector = facing([])
  slide(edit connector, 0, -40)
  slide(edit connector, hand_placed(connector)[0], 30)
  expect drawn(connector) == "120,30 400,30" and hand_placed(connector).is_empty()
}

// Whether the connector still runs along this piece. It may have shrunk, but not by a new bend, and
// not away from the place where it was put.
fn keeps(connector: Connector, piece: Piece, place: Piece, count: Int) -> Bool {
  pieces(connector).filter(now => is_in_line(now, piece)).any(now => {
    (now.low <= piece.low and piece.high <= now.high)
      or (pieces(connector).size <= count and max(now.low, place.low) < min(now.high, place.high))
  })
}

test "any segment that's lined up with either end stays there when a distant box moves" (
  seed: u64,
) {
  var rng = random.new(seed)
  (world, options) = ([12, 30][rng.below(2)], Options { margin: 1 + rng.below(3), snap: 0 })
  (source, target) = (random_end(edit rng, world), random_end(edit rng, world))
  obstacles = random_obstacles(edit rng, world, 2)
  var edited = Connector(source, target, options, obstacles)
  if rng.below(2) == 0 { slide(edit edited, 0, rng.below(world + 8) - 4) }
  for held, piece in pieces(edited) {
    for end in (exits(source) + exits(target)).map(line_of) {
      place = Piece { ..piece, at: end.at }
      if end.is_vertical != piece.is_vertical or end.at == piece.at { continue }
      if is_under_a_box(place, edited) { continue }
      var wanted = pieces(edited)
      wanted[held] = place
      if is_squeezed_out(wanted, held) { continue }
      var connector = copy edited
      slide(edit connector, held, end.at)
      now = pieces(connector)
      [lined_up] = now.filter(other => is_in_line(other, end)) else continue
      connector.drag_obstacles(obstacles + [far])
      expect lined_up.is_hand_placed or keeps(connector, lined_up, place, now.size)
    }
  }
}

// Chance seldom puts a far segment on an end's line, or has that end's segment hand-placed.
test "the rules hold when any segment is dragged into line with an end" (seed: u64) {
  var rng = random.new(seed)
  options = Options { margin: 1, snap: 0 }
  var edited = Connector(random_end(edit rng, 40), random_end(edit rng, 40), options)
  for _ in 0..2 { slide(edit edited, 0, rng.below(60) - 8) }
  all = pieces(edited)
  hand_placed = edited.handles().map(handle => handle.segment).filter(_ => rng.below(2) == 0)
  for held, piece in all {
    for end in [all[0], all[all.size - 1]].filter(end => end.is_vertical == piece.is_vertical) {
      var connector = Connector.restore(Saved { ..edited.save(), hand_placed }, options)
      slide_to(edit connector, held, end.at)
      expect_sound(connector)
    }
  }
}

test "any segment that's dragged into line keeps its mark inside an obstacle's margin" (seed: u64) {
  var rng = random.new(seed)
  world = [12, 24][rng.below(2)]
  options = Options { margin: 1 + rng.below(4), snap: 0 }
  (source, target) = (random_end(edit rng, world), random_end(edit rng, world))
  var edited = Connector(source, target, options, random_obstacles(edit rng, world, 4))
  if rng.below(2) == 0 { slide(edit edited, 0, rng.below(world + 20) - 8) }
  all = pieces(edited)
  for held, piece in all {
    for end in (exits(source) + exits(target)).map(line_of) {
      if end.is_vertical != piece.is_vertical or end.at == piece.at { continue }
      var connector = copy edited
      wanted = slide_to(edit connector, held, end.at) else slid(all, held, end.at)
      if is_under_a_box(wanted[held], connector) or is_squeezed_out(wanted, held) { continue }
      on_line = pieces(connector).filter(now => is_in_line(now, end))
      margins = counted(connector).map(box => with_margin(box, options.margin - 1))
      if on_line is [only] and margins.any(margin => is_on(only, margin)) {
        expect only.is_hand_placed
      }
    }
  }
}
