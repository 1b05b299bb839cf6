import elbow { Connector, End, Label, Point }
import ./helpers { at, box, drag_target, slide }

test "a label starts halfway along, and follows a segment that slides" {
  var connector = Connector(box(0, 0), box(300, 40))
  expect connector.label() == Label { point: at(200, 70), segment: 1, axis: :vertical }
  slide(edit connector, 1, 210)
  expect connector.label().point == at(210, 60)
}

test "a dragged label stays on the connector, and keeps its share when a box moves" {
  var connector = Connector(box(400, 0), box(100, 0))
  connector.drag_label(at(350, -70))
  expect connector.label().point == at(350, 50)
  drag_target(edit connector, -100, 0)
  expect connector.label().point == at(300, 50)
}

test "a label can't be dragged off either end" {
  var connector = Connector(box(0, 0), box(300, 40))
  connector.drag_label(at(-500, 0))
  expect connector.label().point == at(100, 50)
  connector.drag_label(at(900, 0))
  expect connector.label().point == at(300, 90)
}

test "cancel puts the label back" {
  var connector = Connector(box(0, 0), box(300, 0))
  connector.drag_label(at(110, 50))
  connector.cancel()
  expect connector.label().point == at(200, 50)
}

test "a label lands exactly where it's dropped" (source: End, target: End, far: Point) {
  var connector = Connector(source, target)
  connector.drag_label(far)
  for point in connector.handles().map(handle => handle.point) + [connector.label().point] {
    connector.drag_label(point)
    expect connector.label().point == point
  }
}
