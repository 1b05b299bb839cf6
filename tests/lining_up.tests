// A segment that's dragged into line with an end stays there when a distant box moves.

import elbow { Connector, End, Rect }
import ./helpers { drawn, facing, first, fixed_on, hand_placed, placed_lines, rect, slide }

const far = rect(900, 900, 50, 50)

test "with a floating end" {
  var connector =
    Connector(fixed_on(first.box, :bottom), End { box: rect(180, 300, 120, 60) }, obstacles: [far])
  expect drawn(connector) == "60,60 60,330 180,330"
  slide(edit connector, 0, 240)
  expect drawn(connector) == "60,60 60,80 240,80 240,300" and placed_lines(connector) == ["x=240"]
  connector.drag_obstacles([Rect { ..far, x: 910 }])
  expect drawn(connector) == "60,60 60,80 240,80 240,300" and placed_lines(connector) == ["x=240"]
  connector.reset()
  expect drawn(connector) == "60,60 60,330 180,330"
}

test "with a fixed end, where a reroute would only leave a stub on the line" {
  var connector =
    Connector(fixed_on(rect(70, 0, 120, 60), :bottom), fixed_on(rect(0, 130, 120, 60), :right))
  expect drawn(connector) == "130,60 130,95 140,95 140,160 120,160"
  slide(edit connector, 2, 130)
  expect drawn(connector) == "130,60 130,160 120,160" and hand_placed(connector) == [0]
  connector.drag_obstacles([rect(900, 900, 120, 60)])
  expect drawn(connector) == "130,60 130,160 120,160" and hand_placed(connector) == [0]
}

test "one that would stay there anyway still loses its mark" {
  var connector = facing([])
  slide(edit connector, 0, -40)
  slide(edit connector, hand_placed(connector)[0], 30)
  expect drawn(connector) == "120,30 400,30" and hand_placed(connector).is_empty()
}
