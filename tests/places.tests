// A hand-placed segment stays near the stretch of its line that it covered when the drag began.

import elbow { Connector, End, Options, Rect }
import ./helpers { drag_target, drawn, fixed, fixed_on, only_placed, redrawn, slide }
import ./rules { expect_sound, length, loop_count }

test "a held segment doesn't turn up on the far side of its box" {
  source = fixed_on(Rect { x: 0, y: 0, width: 120, height: 80 }, :top)
  var connector = Connector(source, fixed_on(Rect { x: 20, y: 140, width: 160, height: 80 }, :top))
  expect drawn(connector) == "60,0 60,-20 140,-20 140,110 100,110 100,140"
  slide(edit connector, 0, 110)
  expect_sound(connector)
  expect connector.points().size - 2 == 6 and loop_count(connector) == 0
  expect length(connector) == 340
  held = only_placed(connector)
  expect held.is_vertical and (held.at, held.low, held.high) == (110, -40, -20)
}

test "staying by the pointer may make a connector longer" {
  var connector = Connector(fixed(0, 0, :right), fixed(300, 100, :top))
  slide(edit connector, 1, -40)
  expect drawn(connector) == "100,50 120,50 120,120 -40,120 -40,-20 350,-20 350,100"
}

test "a box that moves doesn't send a hand-placed segment along its line" {
  box = Rect { x: 180, y: 380, width: 100, height: 60 }
  var connector = Connector(End { box }, fixed_on(Rect { ..box, x: 60, y: 40 }, :top))
  slide(edit connector, 1, -80)
  expect drawn(connector) == "230,380 230,-80 110,-80 110,40"
  drag_target(edit connector, 200, 160)
  expect drawn(connector) == "180,410 160,410 160,-80 250,-80 250,160"
}

test "keeping a segment by its place isn't worth a bend" {
  source = End { box: Rect { x: 140, y: 40, width: 120, height: 60 } }
  var connector = Connector(source, fixed_on(Rect { x: 480, y: 40, width: 80, height: 60 }, :top))
  slide(edit connector, 0, -30)
  expect drawn(connector) == "140,70 -30,70 -30,20 520,20 520,40"
  slide(edit connector, 0, 20)
  expect drawn(connector) == "200,40 200,20 520,20 520,40"
}

test "a held segment stays near its place where the boxes overlap too" {
  source = End { box: Rect { x: 100, y: 200, width: 160, height: 140 } }
  var connector = Connector(source, End { box: Rect { x: 120, y: 40, width: 160, height: 170 } })
  slide(edit connector, 0, 20)
  expect drawn(connector) == "100,270 80,270 80,20 200,20 200,40"
}

test "a drag into line with an end, which is routed twice, keeps the places that it began with" {
  source = End { box: Rect { x: 13, y: 27, width: 2, height: 3 } }
  target = fixed_on(Rect { x: 10, y: 16, width: 0, height: 4 }, :bottom)
  plain = Connector(source, target, Options { margin: 5, snap: 0 })
  var connector = redrawn(plain, "15,28 20,28 20,30 25,30 25,22 10,22 10,20", [2])
  slide(edit connector, 3, 10)
  placed = only_placed(connector)
  expect loop_count(connector) == 0 and placed.at == 30 and placed.low <= 25 and 20 <= placed.high
}

test "keeping a segment near its place adds no loop, even between boxes that would keep one" {
  source = End { box: Rect { x: 120, y: 380, width: 40, height: 100 } }
  var connector = Connector(source, End { box: Rect { x: 140, y: 320, width: 60, height: 80 } })
  slide(edit connector, 0, 440)
  expect drawn(connector) == "160,430 180,430 180,440 220,440 220,360 200,360"
}

// Going around the left is just as good, and is what one search that counted places would find.
test "the places don't break a tie between routes that both keep them" {
  box = Rect { x: 0, y: 60, width: 100, height: 120 }
  var connector = Connector(End { box }, fixed_on(box, :top))
  slide(edit connector, 2, 250)
  expect drawn(connector) == "50,180 50,250 120,250 120,40 50,40 50,60"
}

// The nearest route has a loop here, and the one that replaces it is farther than the first.
test "looking for a nearer route never ends in a farther one" {
  source = End { box: Rect { x: 60, y: 240, width: 80, height: 140 } }
  target = End { box: Rect { x: 120, y: 100, width: 140, height: 100 } }
  plain = Connector(source, target, Options { margin: 200 })
  route = "100,380 100,780 350,780 350,580 210,580 210,540 420,540 420,150 260,150"
  var connector = redrawn(plain, route, [2, 4])
  slide(edit connector, 3, 460)
  expect drawn(connector)
    == "100,380 100,780 350,780 350,460 210,460 210,400 420,400 420,150 260,150"
}
