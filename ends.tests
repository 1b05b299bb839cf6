const box = Rect { x: 10, y: 20, width: 100, height: 60 }

fn places(end: End) -> List<(Int, Int)> { end.ports().map(port => (port.point.x, port.point.y)) }

test "a floating end may use the middle of any side" {
  expect places(End { box }) == [(110, 50), (60, 80), (10, 50), (60, 20)]
}

test "a fixed end keeps its share of the side when the box is resized" {
  attachment = Attachment.fixed(:bottom, Share { part: 1, whole: 4 })
  expect places(End { box, attachment }) == [(35, 80)]
  expect places(End { box: Rect { ..box, width: 200 }, attachment }) == [(60, 80)]
}

test "every port is on the outline of its box" (end: End) {
  for port in end.ports() {
    (x, y) = (port.point.x - end.box.x, port.point.y - end.box.y)
    expect 0 <= x <= end.box.width and 0 <= y <= end.box.height
    expect x == 0 or x == end.box.width or y == 0 or y == end.box.height
  }
}
