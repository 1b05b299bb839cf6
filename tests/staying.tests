// A hand-placed segment doesn't leave its place for the sake of an obstacle's margin.

import elbow { Connector }
import ./helpers { drawn, first, fixed_on, rect, slide }
import ./rules { loop_count, pieces }

test "a segment that's dragged beside a neighbor stays between the two boxes" {
  neighbor = rect(0, 200, 120, 60)
  (source, target) = (fixed_on(rect(160, 200, 120, 60), :left), fixed_on(first.box, :right))
  var connector = Connector(source, target, obstacles: [neighbor])
  expect drawn(connector) == "160,230 140,230 140,30 120,30"
  slide(edit connector, 0, 255)
  [held] = pieces(connector).filter(piece => piece.is_hand_placed) else panic("not one mark")
  expect not held.is_vertical and held.at == 255
  expect 120 < held.low <= 160 and 140 <= held.high <= 160
  expect connector.hits().is_empty() and loop_count(connector) == 0
  route = drawn(connector)
  connector.drag_obstacles([neighbor, rect(900, 900, 120, 60)])
  expect drawn(connector) == route
}
