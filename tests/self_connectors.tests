// Connectors from a box to itself.

import elbow { Connector, End, Rect, Share }
import ./helpers { at, drawn, fixed, placed_lines, redrawn, slide }
import ./rules { expect_sound, length, loop_count }

fn over_the_corner() -> Connector {
  end = End { box: Rect { x: 0, y: 0, width: 100, height: 40 } }
  Connector(end, end)
}

fn expect_two_ends(connector: Connector) {
  expect_sound(connector)
  expect connector.points().first() != connector.points().last()
}

test "one pull doesn't put both ends of a self-connector on the same point" {
  var connector = over_the_corner()
  expect drawn(connector) == "50,0 50,-20 120,-20 120,20 100,20"
  slide(edit connector, 0, 70)
  expect_two_ends(connector)
  expect placed_lines(connector) == ["x=70"]
  points = connector.points()
  expect points.size - 2 == 5 and loop_count(connector) == 0 and length(connector) == 190
  expect [at(50, 0), at(100, 20)].all(end => points.first() == end or points.last() == end)
}

test "two pulls don't put both ends of a self-connector on the same point" {
  var connector = over_the_corner()
  slide(edit connector, 1, -50)
  slide(edit connector, 3, -30)
  expect_two_ends(connector)
  expect placed_lines(connector) == ["y=-50", "y=-30"]
  expect connector.points().size - 2 == 5 and loop_count(connector) == 0
}

test "a floating end leaves a fixed one its point, whichever is the source" {
  floating = over_the_corner().source()
  top = End { ..floating, attachment: :fixed(:top, Share { part: 1, whole: 2 }) }
  var connector = each(Connector(top, floating), Connector(floating, top))
  slide(edit connector, if connector.source() == top { 0 } else { 3 }, 60)
  expect_two_ends(connector)
}

test "only a box with no size has both ends on one point" {
  end = End { box: Rect { x: 0, y: 0, width: each(0, 1), height: each(0, 1) } }
  connector = Connector(end, end)
  expect_sound(connector)
  has_size = end.box.width + end.box.height > 0
  expect (connector.points().first() != connector.points().last()) == has_size
}

test "a pull between two fixed ends ties no pigtail" {
  var connector = Connector(fixed(0, 0, :right), fixed(0, 0, :top))
  slide(edit connector, 0, 80)
  expect drawn(connector) == "100,50 120,50 120,80 140,80 140,-20 50,-20 50,0"
}

// It was saved with both ends on one point, which is still the cheapest way to join its staircase.
test "a connector that's too long to untangle still keeps its ends apart" {
  var route = "50,0 50,-100"
  for i in 1..=1000 {
    route += " {50 + 10 * i},{-90 - 10 * i} {50 + 10 * i},{-100 - 10 * i}"
  }

  route += " 50,-10100 50,0"
  var connector = redrawn(over_the_corner(), route, List.filled_by(2001, i => i + 1))
  placed = placed_lines(connector)
  expect drawn(connector) == route

  box = Rect { ..connector.source().box, x: 1 }
  connector.drag_boxes(box, box)
  expect_two_ends(connector)
  expect placed_lines(connector) == placed
}
