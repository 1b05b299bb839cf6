// A hand-placed segment doesn't leave its place for the sake of an obstacle's margin.
//
// The slow search has up to 5 obstacles, two hand-placed segments and six bends, and only covers
// connectors that hit nothing. About 1 session in 60,000 fails it, at the router's limit on tries.

import elbow { Connector, End, Options, Rect }
import random
import ./helpers {
  at, drawn, first, fixed_on, only_placed, random_end, random_obstacles, rect, slide,
}
import ./rules {
  Exit, Piece, bends_between, counted, exits, expect_no_forbidden_loop, expect_sound,
  is_any_squeezed_out, is_on, is_under_a_box, line_of, loop_count, piece_between, pieces, point_of,
  reversed, runs_through, share_a_point, touches, turns, walked,
}

test "a segment that's dragged beside a neighbor stays between the two boxes" {
  neighbor = rect(0, 200, 120, 60)
  (source, target) = (fixed_on(rect(160, 200, 120, 60), :left), fixed_on(first.box, :right))
  var connector = Connector(source, target, obstacles: [neighbor])
  expect drawn(connector) == "160,230 140,230 140,30 120,30"
  slide(edit connector, 0, 255)
  held = only_placed(connector)
  expect not held.is_vertical and held.at == 255
  expect 120 < held.low <= 160 and 140 <= held.high <= 160
  expect connector.hits().is_empty() and loop_count(connector) == 0
  route = drawn(connector)
  connector.drag_obstacles([neighbor, rect(900, 900, 120, 60)])
  expect drawn(connector) == route
}

const world = 10

// A slow search of every unit step, for a route with no loop that touches each of the places.
type Model { connector: Connector, walls: List<Rect>, places: List<Piece> }

fn Model.can_finish(self, done: [Piece], start: Exit, passed: Size, bends: Int) -> Bool {
  (source, target) = (@connector.source(), @connector.target())
  var line = line_of(start), least = 0
  for place in @places[passed..] {
    least += bends_between(line, place)
    line = place
  }

  if exits(target).all(goal => least + bends_between(line, line_of(goal)) > bends) { return false }
  for length in 1..3 * world {
    here = walked(start, length)
    (from, to) = (point_of(start), point_of(here))
    piece = piece_between(from, to, false)
    if max((here.x - 8).abs(), (here.y - 8).abs()) > world + 2
        or [source.box, target.box].any(box => runs_through(from, to, box))
        or @walls.any(box => is_on(piece, box))
        or done[..max(0, done.size - 1)].any(other => share_a_point(other, piece)) {
      break
    }

    now = passed + Int(@places.get(passed) is some(place) and touches(piece, place))
    if now == @places.size and exits(target).has(reversed(here)) { return true }

    for turned in turns(here) {
      if bends > 0 and @can_finish(copy done + [piece], turned, now, bends - 1) { return true }
    }
  }

  false
}

// `bare` has had the same edit with no obstacles. If it's the same, then they weren't the reason.
fn expect_stayed(connector: Connector, bare: Connector, wanted: [Piece]) {
  expect_sound(connector)
  expect_no_forbidden_loop(connector)
  places = wanted.filter(piece => piece.is_hand_placed)
  (now, bends) = (pieces(connector), connector.points().size - 2)
  if places.all(place => now.any(piece => touches(piece, place))) { return }
  if connector.points() == bare.points() or bends > 6 or not connector.hits().is_empty() { return }
  if places.any(place => is_under_a_box(place, connector)) { return }
  if is_any_squeezed_out(wanted) { return }
  model = Model { connector, walls: counted(connector), places }
  expect not exits(connector.source()).any(exit => model.can_finish([], exit, 0, bends))
}

test "a segment only leaves its place if no route with as few bends would have kept it there" (
  seed: u64,
) {
  var rng = random.new(seed)
  options = Options { margin: 1 + rng.below(4), snap: 0 }
  (source, target) = (random_end(edit rng, world), random_end(edit rng, world))
  var connector = Connector(source, target, options, random_obstacles(edit rng, world + 4, 5))
  for _ in 0..2 {
    var wanted = pieces(connector), bare = Connector.restore(connector.save(), options)
    held = rng.below(wanted.size)
    to = wanted[held].at + [-3, -2, -1, 1, 2, 3][rng.below(6)]
    wanted[held] = Piece { ..wanted[held], at: to, is_hand_placed: true }
    slide(edit connector, held, to)
    slide(edit bare, held, to)
    expect_stayed(connector, bare, wanted)

    // The same holds on a later move.
    wanted = pieces(connector)
    bare = Connector.restore(connector.save(), options)
    connector.drag_obstacles(random_obstacles(edit rng, world + 4, 5))
    bare.drag_obstacles([rect(900, 900, 1, 1)])
    expect_stayed(connector, bare, wanted)
    connector.cancel()
  }
}

// Halfway between the hook and the next segment there's always a line that's less crowded.
test "a hook that keeps a segment at its place doesn't shrink when a distant box moves" {
  boxes = List.filled_by(12, i => rect(i % 4 * 160, i / 4 * 100, 120, 60))
  var connector = Connector(fixed_on(boxes[10], :top), End { box: boxes[4] }, obstacles: boxes)
  slide(edit connector, 0, 429)
  expect drawn(connector) == "380,200 380,190 429,190 429,180 60,180 60,160"
  connector.drag_obstacles(boxes + [rect(900, 900, 120, 60)])
  expect drawn(connector) == "380,200 380,190 429,190 429,180 60,180 60,160"
}
