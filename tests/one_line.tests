// Hand-placed segments that share a line each stay at their own place.

import elbow { Connector, End, Options, Share }
import random
import ./edits { move_ends, move_obstacles, slide_to }
import ./helpers {
  drag_target, drawn, first, fixed, fixed_on, hand_placed, random_end, random_obstacles, rect,
  redrawn, slide,
}
import ./rules { expect_no_forbidden_loop, expect_sound, loop_count, pieces, touches }

// The stretch that each hand-placed segment takes up.
fn stretches(connector: Connector) -> List<(Int, Int)> {
  pieces(connector).filter(piece => piece.is_hand_placed).map(piece => (piece.low, piece.high))
}

test "a drag onto the line of another hand-placed segment doesn't undo that one" {
  (source, target) =
    (fixed_on(rect(0, 100, 120, 60), :left), fixed_on(rect(440, 0, 120, 60), :bottom))
  var connector = Connector(source, target, Options { grid: 20 })
  slide(edit connector, pieces(connector).find_where(piece => piece.at == 80) else never, 140)
  expect drawn(connector) == "0,130 -20,130 -20,180 140,180 140,140 500,140 500,60"
  slide(edit connector, 0, 140)
  expect pieces(connector).all(piece => not piece.is_hand_placed or piece.at == 140)
  expect stretches(connector) is [(_, right), (140, 500)] and -20 <= right <= 0
  expect loop_count(connector) == 0
}

const wall = rect(420, -40, 80, 160)
const matched = "120,30 140,30 140,0 400,0 400,-60 520,-60 520,0 780,0 780,30"

fn on_each_side_of_a_wall() -> Connector {
  (source, target) = (fixed_on(first.box, :right), fixed_on(rect(800, 0, 120, 60), :left))
  var connector = Connector(source, target, Options { grid: 10 }, [wall])
  slide(edit connector, 0, 0)
  slide(edit connector, connector.handles().size - 1, 0)
  connector
}

test "a drag onto the line of another hand-placed segment isn't ignored" {
  connector = on_each_side_of_a_wall()
  expect drawn(connector) == "{matched} 800,30" and hand_placed(connector) == [2, 6]
}

test "two segments on one line outlive saving and a move, and join when nothing is between them" {
  var connector = Connector.restore(on_each_side_of_a_wall().save(), Options { grid: 10 }, [wall])
  drag_target(edit connector, 820, 0)
  connector.release()
  expect drawn(connector) == "{matched} 820,30" and hand_placed(connector) == [2, 6]
  connector.drag_obstacles([])
  expect drawn(connector) == "120,30 140,30 140,0 780,0 780,30 820,30"
  expect hand_placed(connector) == [2]
}

test "two segments on one line keep their places, even if the connector has to turn back" {
  var connector = on_each_side_of_a_wall()
  drag_target(edit connector, 200, 300)
  expect drawn(connector)
    == "120,30 140,30 140,0 400,0 400,-60 520,-60 520,0 780,0 780,180 180,180 180,330 200,330"
  expect hand_placed(connector) == [2, 6]
}

test "a segment that only comes back to the line isn't hand-placed, so it has no place to keep" {
  (source, target) = (fixed_on(first.box, :right), fixed_on(rect(300, 0, 120, 60), :left))
  var connector = redrawn(Connector(source, target), "120,30 300,30", [0])
  connector.drag_boxes(first.box, rect(800, 0, 120, 60), [wall])
  expect connector.points().size == 6 and hand_placed(connector) == [0]
}

test "two segments that a drag lines up through a box stay on each side of it" {
  end = End { box: rect(-2, 0, 6, 2) }
  plain = Connector(end, end, Options { margin: 1, snap: 0 })
  var connector = redrawn(plain, "1,0 1,-2 2,-2 2,-1 5,-1 5,4 2,4 2,5 1,5 1,2", [2, 6, 7])
  places = [pieces(connector)[2], pieces(connector)[6]]
  slide(edit connector, 4, 2)
  expect places.all(
    place => pieces(connector).any(now => now.is_hand_placed and touches(now, place))
  )
}

// With no limit on its tries, the search for a route with no loop ran out of memory here.
test "two segments that join beside the target are untangled at once" {
  target = End { box: rect(9, 3, 3, 1), attachment: :fixed(:left, Share { part: 1, whole: 1 }) }
  plain = Connector(End { box: rect(1, 5, 5, 1) }, target, Options { margin: 3, snap: 0 })
  var connector = redrawn(plain, "6,5 7,5 7,7 9,7 9,5 8,5 8,4 9,4", [3])
  slide(edit connector, 5, 9)
  expect loop_count(connector) == 0 and stretches(connector) is [(low, high)] and low <= 5 <= high
}

test "a segment that only joins one that nobody placed may still leave its place to save a bend" {
  (source, target) = (End { box: rect(0, 2, 3, 5) }, End { box: rect(3, 8, 2, 0) })
  var connector = Connector(source, target, Options { margin: 1, snap: 0 })
  connector = redrawn(connector, "3,4 16,4 16,8 5,8", [1])
  slide(edit connector, 2, 4)
  expect drawn(connector) == "3,4 4,4 4,8"
}

// Chance seldom puts two segments on one line.
test "segments that are dragged onto one line each keep their place" (seed: u64) {
  var rng = random.new(seed)
  (world, options) = ([16, 30][rng.below(2)], Options { margin: 1 + rng.below(2), snap: 0 })
  (source, target) = (random_end(edit rng, world), random_end(edit rng, world))
  var edited = Connector(source, target, options, random_obstacles(edit rng, world, 3))
  for _ in 0..=rng.below(2) { slide(edit edited, 0, rng.below(world + 8) - 4) }
  placed = pieces(edited).first_where(piece => piece.is_hand_placed) else return
  for held, piece in pieces(edited) {
    if piece.is_vertical != placed.is_vertical or piece.at == placed.at { continue }
    var connector = copy edited
    slide_to(edit connector, held, placed.at)
    expect_no_forbidden_loop(connector)
    connector = Connector.restore(connector.save(), options, connector.obstacles())
    move_ends(edit rng, edit connector, world)
    connector.release()
    move_obstacles(edit rng, edit connector, world)
    expect_sound(connector)
    expect_no_forbidden_loop(connector)
  }
}
