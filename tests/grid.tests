// Dragged segments land on the grid.

import elbow { Connector, Options, Rect }
import ./helpers { at, drag_target, drawn, first, fixed_on, hand_placed, placed_lines, rect, slide }

// The source's box is at 0,0, and the target's is at x,y.
fn connector_to(x: Int, y: Int, grid: Int = 20, obstacles: [Rect] = []) -> Connector {
  target = fixed_on(rect(x, y, 120, 60), :left)
  Connector(fixed_on(first.box, :right), target, Options { grid }, obstacles)
}

// Drags the middle segment without letting go.
fn dragged(take connector: Connector, x: Int) -> Connector {
  connector.drag_segment(connector.handles()[1], at(x, 0))
  connector
}

fn stepped_at(x: Int) -> Text { "120,30 {x},30 {x},230 407,230" }

test "a segment goes to the nearest grid line, during the drag and after it" {
  var connector = connector_to(407, 200)
  expect drawn(connector) == stepped_at(263)
  handle = connector.handles()[1]
  for (pointer, x) in [(293, 300), (289, 280), (290, 300)] {
    connector.drag_segment(handle, at(pointer, 0))
    expect drawn(connector) == stepped_at(x)
  }

  connector.release()
  expect drawn(connector) == stepped_at(300) and hand_placed(connector) == [1]
}

test "halfway between two grid lines, a segment takes the greater coordinate below 0 too" {
  connector = connector_to(407, 200)
  expect drawn(dragged(connector, -30)) == "120,30 140,30 140,-20 -20,-20 -20,230 407,230"
  expect drawn(dragged(connector, -31)) == "120,30 140,30 140,-20 -40,-20 -40,230 407,230"
}

test "grid lines beyond a pointer's range don't count, and one at its very end does" {
  (sign, (grid, x)) =
    (each(1, -1), each((700_000_000, 3_500_000_000), (1_000_000_000, 4_000_000_000)))
  connector = dragged(connector_to(407, 200, grid), sign * each(4_000_000_000, 3_999_999_999))
  expect placed_lines(connector) == ["x={sign * x}"]
}

// A straight connector that's off the grid, pulled down to y = 100.
fn sagging(grid: Int) -> Connector {
  var connector = connector_to(400, 0, grid)
  connector.drag_whole(0, 3)
  slide(edit connector, 0, 96)
  expect drawn(connector) == "120,33 140,33 140,100 380,100 380,33 400,33"
  connector
}

test "lining up wins over the grid when the pointer is within the snap distance" {
  var connector = sagging(20)
  handle = connector.handles()[2]
  for (pointer, y) in [(39, 40), (27, 20)] {
    connector.drag_segment(handle, at(0, pointer))
    expect placed_lines(connector) == ["y={y}"]
  }

  connector.drag_segment(handle, at(0, 37))
  expect drawn(connector) == "120,33 400,33" and hand_placed(connector).is_empty()
}

test "lining up wins when the grid line is within the snap distance, so there's no tiny jog" {
  var connector = sagging(10)
  handle = connector.handles()[2]
  connector.drag_segment(handle, at(0, 26))
  expect drawn(connector) == "120,33 400,33" and hand_placed(connector).is_empty()
  connector.drag_segment(handle, at(0, 24))
  expect placed_lines(connector) == ["y=20"]
}

test "lining up wins even over the grid line that the segment was on" {
  var connector = connector_to(400, 0)
  slide(edit connector, 0, 40)
  connector.drag_boxes(Rect { ..first.box, y: 7 }, rect(400, 7, 120, 60))
  expect drawn(connector) == "120,37 140,37 140,40 380,40 380,37 400,37"
  slide(edit connector, 2, 45)
  expect drawn(connector) == "120,37 400,37"
}

test "a segment that a box would cover on the grid line waits a margin away" {
  connector = connector_to(400, 20, 25)
  expect drawn(dragged(connector, 410)) == "120,30 380,30 380,50 400,50"
  expect drawn(dragged(connector, 360)) == "120,30 350,30 350,50 400,50"
}

test "the grid line decides whether a segment waits beside a box, and on which side" {
  expect placed_lines(dragged(connector_to(400, 20, 25), 390)) == ["x=380"]
  expect placed_lines(dragged(connector_to(400, 20, 130), 410)) == ["x=390"]
  expect placed_lines(dragged(connector_to(400, 20, 100), 455)) == ["x=540"]
}

test "opening, moving a box and dragging the whole ignore the grid" {
  var plain = Connector(fixed_on(first.box, :right), fixed_on(rect(407, 200, 120, 60), :left))
  slide(edit plain, 1, 293)
  var connector = Connector.restore(plain.save(), Options { grid: 20 })
  expect drawn(connector) == stepped_at(293)
  drag_target(edit connector, 413, 207)
  connector.release()
  expect drawn(connector) == "120,30 293,30 293,237 413,237"
  connector.drag_whole(3, 3)
  expect drawn(connector) == "123,33 296,33 296,240 416,240"
}

test "an obstacle on the grid line doesn't hold the segment back" {
  connector = dragged(connector_to(407, 200, 20, [rect(300, 100, 60, 40)]), 293)
  expect drawn(connector) == stepped_at(300) and connector.hits() == [0]
}

test "dragging back restores a segment that's off the grid" {
  var connector = connector_to(407, 200)
  handle = connector.handles()[1]
  connector.drag_segment(handle, at(264, 0))
  expect drawn(connector) == stepped_at(260)
  connector.drag_segment(handle, handle.point)
  expect connector.save() == connector_to(407, 200).save()
}
