// Putting everything back in one drag restores what was there.

import elbow { Connector, Rect }
import ./helpers { at, block, drawn, facing, floating, rect }

const far = rect(900, 900, 50, 50)
const moved = Rect { ..far, x: 910 }

test "the whole and the list go back in either order, even to a hit" {
  var connector = floating([block, far])
  connector.drag_whole(0, 50)
  connector.release()
  connector.drag_whole(10, 0)
  connector.drag_obstacles([block, moved])
  is_list_first = each(true, false)
  if is_list_first { connector.drag_obstacles([block, far]) }
  connector.drag_whole(0, 0)
  if not is_list_first { connector.drag_obstacles([block, far]) }
  expect drawn(connector) == "60,50 60,20 460,20 460,50" and connector.hits() == [0]
}

test "so do a segment and the list" {
  var connector = Connector.restore(facing([]).save(), obstacles: [block, far])
  handle = connector.handles()[0]
  connector.drag_segment(handle, at(0, 200))
  connector.drag_obstacles([block, moved])
  is_list_first = each(true, false)
  if is_list_first { connector.drag_obstacles([block, far]) }
  connector.drag_segment(handle, handle.point)
  if not is_list_first { connector.drag_obstacles([block, far]) }
  expect drawn(connector) == "120,30 400,30" and connector.hits() == [0]
}

test "a label that's dragged back has exactly the share that it had" {
  var connector = facing([])
  connector.drag_boxes(connector.source().box, rect(123, 0, 120, 60))
  connector.release()
  start = connector.label().point
  connector.drag_label(at(123, 30))
  connector.drag_label(start)
  connector.drag_boxes(connector.source().box, rect(420, 0, 120, 60))
  expect connector.label().point == at(270, 30)
}
