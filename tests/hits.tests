// The list of obstacles, and which of them a connector hits.

import elbow { Connector, End, Rect }
import ./helpers { at, block, drawn, facing, first, rect, second }

// A connector that's opened isn't rerouted, so this is straight whatever is in its way.
fn straight(obstacles: [Rect]) -> Connector {
  Connector.restore(Connector(first, second).save(), obstacles: obstacles)
}

test "any shared point is a hit, and hits are listed in rising order" {
  connector = straight([
    rect(300, 30, 20, 20),
    rect(300, 31, 20, 20),
    rect(200, 30, 0, 0),
    block,
    rect(400, -20, 10, 50),
    rect(401, -20, 10, 50),
  ])

  expect drawn(connector) == "120,30 400,30" and connector.hits() == [0, 2, 3, 4]
}

test "an obstacle around one of the connector's boxes, or within one, is left out" {
  left_out = [
    first.box,
    second.box,
    rect(0, 0, 300, 60),
    rect(400, 20, 10, 20),
    rect(120, 30, 0, 0),
  ]
  expect straight(left_out).hits().is_empty()
  expect straight([rect(1, 0, 300, 60), rect(399, 20, 10, 20)]).hits() == [0, 1]
}

test "the last list of obstacles stands, until a cancel restores the one before the drag" {
  var connector = straight([block])
  connector.drag_obstacles([])
  connector.drag_boxes(first.box, Rect { ..second.box, y: 1 })
  expect connector.obstacles().is_empty()
  connector.drag_boxes(first.box, second.box, [block, block])
  connector.drag_ends(first, End { box: Rect { ..second.box, y: 2 } })
  expect connector.obstacles() == [block, block]
  connector.cancel()
  expect connector.obstacles() == [block] and connector.hits() == [0]
}

test "the list of obstacles can follow a drag of the whole" {
  var connector = straight([block])
  connector.drag_whole(0, 61)
  expect connector.hits().is_empty()
  connector.drag_whole(0, 61, [block, Rect { ..block, y: 51 }])
  expect drawn(connector) == "120,91 400,91" and connector.hits() == [1]
}

test "replacing the obstacles doesn't end a drag of a segment" {
  var connector = facing([])
  handle = connector.handles()[0]
  connector.drag_segment(handle, at(0, 200))
  pulled = drawn(connector)
  connector.drag_obstacles([rect(130, 100, 20, 20)])
  expect drawn(connector) != pulled and connector.hits().is_empty()
  connector.drag_obstacles([])
  expect drawn(connector) == pulled
  connector.drag_obstacles([block])
  connector.drag_segment(handle, at(0, 80))
  expect connector.hits() == [0]
  connector.cancel()
  expect drawn(connector) == "120,30 400,30" and connector.obstacles().is_empty()
}

test "replacing the obstacles doesn't end a drag of the whole" {
  var connector = straight([])
  connector.drag_whole(0, 10)
  connector.drag_obstacles([block])
  expect connector.hits().is_empty()
  connector.drag_whole(0, 20)
  expect drawn(connector) == "120,50 400,50" and connector.hits() == [0]
}

test "obstacles aren't saved" { expect straight([block]).save() == straight([]).save() }
