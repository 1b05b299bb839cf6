// The margin around obstacles, and the gaps between boxes that are too close for two margins.

import elbow { Connector, End, Options, Rect, Share }
import ./helpers { drawn, facing, first, fixed_on, floating, rect }

test "a connector runs down the middle of a gap of less than two margins" {
  connector = floating([rect(220, -185, 80, 200), rect(220, 45, 80, 200)])
  expect drawn(connector) == "120,30 400,30" and connector.hits().is_empty()
}

test "a connector goes round a gap of less than one margin" {
  connector = floating([rect(220, -175, 80, 200), rect(220, 35, 80, 220)])
  expect drawn(connector) == "60,0 60,-195 460,-195 460,0" and connector.hits().is_empty()
}

test "a gap of exactly one margin isn't narrow" {
  expect floating([rect(220, -180, 80, 200), rect(220, 40, 80, 200)]).points().size == 2
  expect floating([rect(220, -180, 80, 200), rect(220, 39, 80, 200)]).points().size == 4
}

test "a connector bends to get to the middle of a gap" {
  connector = facing([rect(220, -480, 80, 500), rect(220, 50, 80, 500)])
  expect connector.points().size == 6 and connector.points()[2].y == 35
}

test "a connector carries on down the middle of a gap past the longer box" {
  expect drawn(floating([rect(250, -185, 20, 200), rect(170, 45, 180, 200)])) == "120,30 400,30"
}

test "a neighbor only narrows the margin for a segment that passes it" {
  (source, target) = (fixed_on(first.box, :right), fixed_on(rect(400, -300, 120, 60), :bottom))
  (wall, neighbor) = (rect(200, 45, 900, 100), rect(300, -5, 50, 20))
  expect drawn(Connector(source, target, obstacles: [wall, neighbor])) == "120,30 460,30 460,-240"
  connector = Connector(source, target, obstacles: [wall, Rect { ..neighbor, x: 1000 }])
  expect connector.points().size - 2 == 3
  expect connector.points().all(point => point.x <= 180 or point.y <= 25)
}

test "an end that faces an obstacle turns in the middle of their gap" {
  connector = facing([rect(120 + each(30, 10), -100, 100, 300)])
  expect connector.points()[1].x == (120 + connector.obstacles()[0].x) / 2
  expect connector.hits().is_empty()
}

test "a route stays in a gap that it shares with an obstacle, when another obstacle comes" {
  source = End { box: rect(5, 1, 5, 0), attachment: :fixed(:top, Share { part: 0, whole: 1 }) }
  target = End { box: rect(10, 8, 5, 0), attachment: :fixed(:bottom, Share { part: 1, whole: 1 }) }
  var connector = Connector(source, target, Options { margin: 2 }, [rect(18, 11, 3, 2)])
  route = drawn(connector)
  connector.drag_obstacles([rect(18, 11, 3, 2), rect(100, 100, 5, 5)])
  expect route == "5,1 5,-1 16,-1 16,9 15,9 15,8" and drawn(connector) == route
}

// The target is walled in, but for a slit in the roof.
fn with_slit(width: Int) -> List<Rect> {
  [
    rect(300, -100, 20, 260),
    rect(300, -100, 150, 20),
    rect(450 + width, -100, 150, 20),
    rect(300, 140, 300, 20),
    rect(580, -100, 20, 260),
  ]
}

test "a connector uses a narrow gap if there's no other way round" {
  width = each(2, 10)
  connector = floating(with_slit(width))
  expect connector.hits().is_empty() and connector.points().any(point => point.x == 450 + width / 2)
}

test "a gap of 1 is no way round" { expect floating(with_slit(1)).hits() == [0] }
