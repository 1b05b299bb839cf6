import elbow { Connector, End, Options, Rect }
import ./helpers { box, drawn, fixed }

test "boxes in a row are joined by a straight line" {
  expect drawn(Connector(box(0, 0), box(300, 0))) == "100,50 300,50"
  expect drawn(Connector(box(0, 300), box(0, 0))) == "50,300 50,100"
}

test "boxes that are a little out of line are joined by a Z, halfway between them" {
  expect drawn(Connector(box(0, 0), box(300, 40))) == "100,50 200,50 200,90 300,90"
}

test "boxes that are far out of line need only one bend" {
  connector = Connector(fixed(0, 0, :right), box(300, 300))
  expect drawn(connector) == "100,50 350,50 350,300"
  expect (connector.source_side(), connector.target_side()) == (:right, :top)
}

test "fixed ends that face away from each other are reached around the boxes" {
  connector = Connector(fixed(0, 0, :right), fixed(-300, 200, :left))
  expect drawn(connector) == "100,50 120,50 120,150 -320,150 -320,250 -300,250"
}

test "the caller chooses the margin" {
  connector = Connector(fixed(0, 0, :top), fixed(300, 0, :top), Options { margin: 7 })
  expect drawn(connector) == "50,0 50,-7 350,-7 350,0"
}

test "a connector squeezes between boxes that are close" {
  expect drawn(Connector(fixed(0, 0, :right), fixed(110, 40, :left)))
    == "100,50 105,50 105,90 110,90"
  expect drawn(Connector(box(0, 0), box(101, 0))) == "100,50 101,50"
}

test "floating ends don't zigzag through a crack" {
  expect drawn(Connector(box(0, 0), box(102, 40))) == "50,0 50,-20 152,-20 152,40"
}

test "floating ends go around boxes that touch" {
  expect drawn(Connector(box(0, 0), box(100, 0))) == "50,100 50,120 150,120 150,100"
}

test "a box can be joined to itself" {
  expect drawn(Connector(fixed(0, 0, :right), box(0, 0))) == "100,50 120,50 120,120 50,120 50,100"
}

test "a loose end is a box with no size" {
  loose = End { box: Rect { x: 300, y: 200, width: 0, height: 0 } }
  expect drawn(Connector(fixed(0, 0, :right), loose)) == "100,50 300,50 300,200"
}
