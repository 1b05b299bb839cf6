// Hand-placed segments win over obstacles.

import elbow { Connector, End, Options, Rect }
import random
import ./edits { slide_segment }
import ./helpers {
  at, block, drag_target, drawn, facing, first, fixed_on, hand_placed, placed_lines, random_end,
  rect, redrawn, second, slide,
}
import ./rules { is_on, length }

const stepped = "120,30 300,30 300,230 400,230"

fn with_a_step(obstacles: [Rect]) -> Connector {
  target = fixed_on(Rect { ..second.box, y: 200 }, :left)
  var connector = Connector(fixed_on(first.box, :right), target)
  slide(edit connector, 1, 300)
  connector.drag_obstacles(obstacles)
  connector.release()
  connector
}

test "an obstacle on a hand-placed segment is hit, and one beside it is avoided" {
  var connector = with_a_step([rect(280, 100, 60, 40)])
  expect drawn(connector) == stepped and hand_placed(connector) == [1] and connector.hits() == [0]
  connector.drag_obstacles([rect(180, 10, 40, 40)])
  expect connector.points().size - 2 == 4 and length(connector) == 560
  expect hand_placed(connector) == [3] and connector.points()[3..5] == [at(300, -10), at(300, 230)]
  expect connector.hits().is_empty()
}

test "other obstacles are still avoided while a hand-placed segment hits one" {
  connector = with_a_step([rect(180, 10, 40, 40), rect(280, 100, 60, 40)])
  expect length(connector) == 560 and connector.hits() == [1]
}

test "an obstacle doesn't hold a dragged segment back" {
  var connector = with_a_step([rect(180, 100, 60, 40)])
  handle = connector.handles()[1]
  for x in [250, 241, 240, 200, 180, 179] {
    connector.drag_segment(handle, at(x, 0))
    expect drawn(connector) == "120,30 {x},30 {x},230 400,230"
    expect connector.hits().size == if 180 <= x <= 240 { 1 } else { 0 }
  }
}

test "a hand-placed segment may be in a narrow gap" {
  expect drawn(with_a_step([rect(200, 100, 97, 40), rect(305, 100, 50, 40)])) == stepped
}

test "a hand-placed segment only narrows the margin of an obstacle that it's placed beside" {
  var connector = with_a_step([rect(305, 400, 50, 40)])
  drag_target(edit connector, 400, 600)
  expect placed_lines(connector) == ["x=300"]
  expect drawn(connector) == "120,30 300,30 300,330 380,330 380,630 400,630"
}

test "a segment that's dragged into line with an end stays hand-placed on an obstacle" {
  var connector = facing([block])
  expect connector.points().size - 2 == 4 and length(connector) == 400
  expect connector.points()[2].y == -30 and connector.points()[3].y == -30
  slide(edit connector, 2, 30)
  expect drawn(connector) == "120,30 400,30"
  expect hand_placed(connector) == [0] and connector.hits() == [0]
  drag_target(edit connector, 410, 0)
  expect drawn(connector) == "120,30 410,30" and connector.hits() == [0]
  connector.cancel()
  connector.reset()
  expect drawn(connector) == drawn(facing([block])) and connector.hits().is_empty()
}

test "a lined-up segment loses its mark where it hits nothing" {
  var connector = facing([Rect { ..block, y: 100 }])
  slide(edit connector, 0, -50)
  slide(edit connector, 2, 30)
  expect drawn(connector) == "120,30 400,30" and hand_placed(connector).is_empty()
}

test "a lined-up segment keeps its mark inside an obstacle's margin, and outlasts the next move" {
  (near, distant) = (rect(220, 40, 80, 100), rect(900, 900, 120, 60))
  detour = "120,30 200,30 200,20 320,20 320,30 400,30"
  var connector = Connector.restore(facing([near]).save(), Options { grid: each(1, 20) }, [near])
  expect drawn(connector) == detour
  slide(edit connector, 2, 30)
  expect drawn(connector) == "120,30 400,30"
  expect hand_placed(connector) == [0] and connector.hits().is_empty()
  connector.drag_obstacles([near, distant])
  expect drawn(connector) == "120,30 400,30"
  expect hand_placed(connector) == [0] and connector.hits().is_empty()
  connector.reset()
  expect drawn(connector) == detour
}

// Pulls a connector up, and then drags that segment into line with both ends.
fn straightened(obstacle: Rect) -> Connector {
  var connector = facing([obstacle])
  slide(edit connector, 0, -40)
  slide(edit connector, hand_placed(connector)[0], 30)
  expect drawn(connector) == "120,30 400,30"
  connector
}

test "a lined-up segment loses its mark exactly a margin from an obstacle, but no nearer" {
  obstacle = rect(220, 50, 80, 100)
  expect drawn(facing([obstacle])) == "120,30 400,30"
  expect hand_placed(straightened(obstacle)).is_empty()
  expect hand_placed(straightened(Rect { ..obstacle, y: 49 })) == [0]
}

test "an obstacle that's left out doesn't make a lined-up segment keep its mark" {
  obstacle = each(first.box, rect(405, 20, 20, 20), rect(-40, -100, 170, 200))
  expect hand_placed(straightened(obstacle)).is_empty()
}

// Its place is on the obstacle, so that isn't avoided, but it then shrinks to the source's stub.
test "the only hand-placed segment keeps its mark if it's why another hits an obstacle" {
  (source, target) = (fixed_on(rect(6, 5, 2, 0), :top), End { box: rect(3, 9, 4, 5) })
  var connector = Connector(source, target, Options { margin: 1, snap: 0 }, [rect(5, 9, 4, 5)])
  expect drawn(connector) == "7,5 7,4 2,4 2,11 3,11"
  slide(edit connector, 2, 7)
  expect drawn(connector) == "7,5 7,4 5,4 5,9"
  expect hand_placed(connector) == [0] and connector.hits() == [0]
}

test "an obstacle between two hand-placed pieces of one line is still avoided" {
  route = "120,30 200,30 200,-30 320,-30 320,30 400,30"
  var connector = redrawn(facing([]), route, [0, 4])
  connector.drag_obstacles([block])
  expect drawn(connector) == route and connector.hits().is_empty()
}

// Obstacles on a lattice are far enough apart that there's always a way round.
test "with room, a dragged segment only hits the obstacles that it's put on" (seed: u64) {
  var rng = random.new(seed)
  var boxes = List.filled_by(16, i => Rect {
    x: i % 4 * 20 + rng.below(4),
    y: i / 4 * 20 + rng.below(4),
    width: 2 + rng.below(6),
    height: 2 + rng.below(6),
  })

  rng.shuffle(edit boxes)
  (source, target) = (
    End { ..random_end(edit rng, 1), box: boxes[0] },
    End { ..random_end(edit rng, 1), box: boxes[1] },
  )
  var connector = Connector(source, target, Options { margin: 2, snap: 0 }, boxes)
  for _ in 0..2 {
    expect connector.hits().is_empty()
    wanted = slide_segment(edit rng, edit connector, 70) else return
    placed = wanted.filter(piece => piece.is_hand_placed)
    for i in connector.hits() { expect placed.any(piece => is_on(piece, boxes[i])) }
    if not connector.hits().is_empty() { return }
    connector.release()
  }
}
