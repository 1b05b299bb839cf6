import elbow { Connector, End, Options, Rect, Saved, Share, Side }
import random
import ./helpers { drag_target, drawn, fixed_on, hand_placed, placed_lines, redrawn, slide }
import ./rules { expect_sound, loop_count }

// A box that's 120 by 60, with a floating end.
fn wide(x: Int, y: Int) -> End { End { box: Rect { x, y, width: 120, height: 60 } } }

fn wide_fixed(x: Int, y: Int, side: Side) -> End { fixed_on(wide(x, y).box, side) }

// An end that's fixed to the far end of a side.
fn at_corner(box: Rect, side: Side) -> End {
  End { box, attachment: :fixed(side, Share { part: 1, whole: 1 }) }
}

fn top_to_top() -> Connector { Connector(wide_fixed(0, 0, :top), wide_fixed(300, 0, :top)) }

fn expect_untangled(connector: Connector, bends: Int, line: Str) {
  expect_sound(connector)
  expect loop_count(connector) == 0
  expect connector.points().size - 2 == bends and placed_lines(connector) == [line]
}

test "an end segment that's pulled outward doesn't cross the next one" {
  var connector = top_to_top()
  expect drawn(connector) == "60,0 60,-20 360,-20 360,0"
  slide(edit connector, 0, -40)
  expect drawn(connector) == "60,0 60,-20 -40,-20 -40,-40 360,-40 360,0"
  expect hand_placed(connector) == [2]
}

test "both end segments can be pulled outward" {
  var connector = top_to_top()
  slide(edit connector, 0, -40)
  slide(edit connector, 4, 460)
  expect drawn(connector) == "60,0 60,-20 -40,-20 -40,-40 460,-40 460,-20 360,-20 360,0"
  expect hand_placed(connector) == [2, 4]
}

test "an end segment that's pulled inward leaves the next one where it is" {
  var connector = top_to_top()
  slide(edit connector, 0, 160)
  expect drawn(connector) == "60,0 60,-40 160,-40 160,-20 360,-20 360,0"
}

test "a box that moves past a hand-placed segment makes no loop" {
  var connector = Connector(wide_fixed(0, 140, :right), wide_fixed(340, 20, :top))
  slide(edit connector, 1, 310)
  drag_target(edit connector, 240, 140)
  connector.release()
  expect_untangled(connector, 5, "x=310")
}

test "a floating end doesn't choose a side that makes a loop" {
  var connector = Connector(wide(360, 440), wide(180, 480))
  slide(edit connector, 1, 160)
  drag_target(edit connector, 160, 280)
  connector.release()
  expect_untangled(connector, 3, "x=160")
}

test "with one hand-placed segment, avoiding a loop is worth a bend" {
  var connector = Connector(wide_fixed(340, 340, :left), wide(260, 80))
  slide(edit connector, 0, 400)
  expect_untangled(connector, 4, "y=400")
}

test "a pull between boxes that are two margins apart ties no pigtail" {
  box = Rect { x: 160, y: 80, width: 120, height: 40 }
  var connector = Connector(wide(0, 0), fixed_on(box, :bottom))
  slide(edit connector, connector.handles().size - 1, 270)
  expect drawn(connector) == "60,60 60,160 270,160 270,140 220,140 220,120"
}

test "the middle third of a gap is used to avoid a loop" {
  source = fixed_on(Rect { x: 260, y: 180, width: 140, height: 120 }, :top)
  var connector =
    Connector(source, at_corner(Rect { x: 180, y: 60, width: 140, height: 100 }, :bottom))
  slide(edit connector, 1, 200)
  expect drawn(connector) == "330,180 330,170 420,170 420,160 340,160 340,166 320,166 320,160"
}

test "the middle third of a gap isn't used just to be shorter" {
  source = fixed_on(Rect { x: 240, y: 100, width: 120, height: 100 }, :top)
  var connector = Connector(source, at_corner(Rect { x: 160, y: 0, width: 40, height: 80 }, :right))
  slide(edit connector, 0, 160)
  expect drawn(connector) == "300,100 300,-40 160,-40 160,-20 220,-20 220,80 200,80"
}

test "boxes that touch keep their loops" {
  var connector = Connector(wide_fixed(80, 160, :left), wide(140, 220))
  slide(edit connector, 0, -20)
  expect drawn(connector) == "80,190 40,190 40,-20 60,-20 60,250 140,250"
}

test "a loop that was saved stays until the connector is rerouted" {
  route = "60,0 60,-40 -40,-40 -40,-20 360,-20 360,0"
  var connector = redrawn(top_to_top(), route, [2])
  expect drawn(connector) == route

  drag_target(edit connector, 320, 0)
  expect_untangled(connector, 4, "x=-40")
  connector.cancel()
  expect drawn(connector) == route

  drag_target(edit connector, 320, 0)
  connector.release()
  expect_untangled(connector, 4, "x=-40")
}

test "a drag into line with an end, which leaves one hand-placed segment, leaves no loop" {
  source = wide_fixed(80, 100, :bottom)
  route = "140,160 140,270 -10,270 -10,180 70,180 70,250 360,250 360,380"
  tangled = redrawn(Connector(source, wide_fixed(300, 380, :top)), route, [2, 4, 5])
  target = each(tangled.target(), wide(300, 380))
  var connector = Connector.restore(Saved { ..tangled.save(), target })
  slide(edit connector, 4, 360)
  expect_sound(connector)
  expect loop_count(connector) == 0 and connector.points().size - 2 == 4

  // A reroute would turn a floating end to another side, so there the dragged one keeps its mark.
  marks: List<Text> = if target.attachment == :floating { ["x=-10", "x=360"] } else { ["x=-10"] }
  expect placed_lines(connector) == marks
  expect connector.target_side() == :top
}

test "with several hand-placed segments, a loop is avoided if that takes no more bends" {
  var connector = top_to_top()
  slide(edit connector, 2, 460)
  slide(edit connector, 0, -40)
  expect drawn(connector) == "60,0 60,-20 -40,-20 -40,-40 460,-40 460,-20 360,-20 360,0"

  connector = Connector(wide_fixed(300, 80, :top), wide_fixed(480, 400, :top))
  connector = redrawn(connector, "360,80 360,50 540,50 540,400", [1])
  slide(edit connector, 0, 550)
  expect drawn(connector) == "360,80 360,40 550,40 550,50 540,50 540,400"
  expect hand_placed(connector) == [2, 3]
}

test "with several hand-placed segments, a loop stays if avoiding it would cost a bend" {
  var connector = Connector(wide_fixed(100, 120, :right), wide_fixed(400, 60, :bottom))
  connector = redrawn(connector, "220,150 540,150 540,200 460,200 460,120", [1])
  slide(edit connector, 2, 260)
  expect drawn(connector) == "220,150 540,150 540,260 460,260 460,120"
  expect hand_placed(connector) == [1, 2]
}

// Every route crowds these boxes, and opening their gap makes some routes crowd them less.
test "with several hand-placed segments, a gap's middle third doesn't make a loop worth a bend" {
  source = End { box: Rect { x: 3, y: 6, width: 3, height: 2 } }
  target = End { box: Rect { x: 9, y: 8, width: 4, height: 2 } }
  plain = Connector(source, target, Options { margin: 9, snap: 0 })
  var connector = redrawn(plain, "3,7 -6,7 -6,19 0,19 0,15 22,15 22,9 13,9", [2, 3, 4])
  slide(edit connector, 1, 1)
  expect connector.points().size - 2 == 6
}

// Joins two boxes top to top, through a loop that's all hand-placed and then this many steps up.
fn winding(steps: Int) -> Connector {
  var route = "60,0 60,-20 300,-20 300,-60 500,-60 500,-120 400,-120 400,40 600,40"
  for i in 1..=steps {
    route += " {590 + 10 * i},{-10 * i} {600 + 10 * i},{-10 * i}"
  }

  x = 600 + 10 * steps
  connector = Connector(wide_fixed(0, 0, :top), wide_fixed(x - 60, 100, :top))
  redrawn(connector, "{route} {x},100", List.filled_by(6 + 2 * steps, i => i + 2))
}

test "a loop that was placed by hand doesn't excuse another" {
  var connector = winding(each(1, 500))
  slide(edit connector, 0, -40)
  expect loop_count(connector) == 1

  // It passes under the source, since going over it would cut the segment on x = 300 short.
  expect drawn(connector).starts_with("60,0 60,-20 -40,-20 -40,80 300,80 300,-60 500,-60 ")
}

test "a connector that's too long to search keeps its loops, and its hand-placed segments" {
  var connector = winding(1000)
  placed = placed_lines(connector)
  slide(edit connector, 0, -40)
  expect_sound(connector)
  expect loop_count(connector) == 2 and placed_lines(connector) == ["x=-40"] + placed
}

test "segments that nobody placed step outside the hand-placed ones to avoid a loop" {
  var connector = Connector(wide_fixed(300, 300, :top), wide_fixed(0, 300, :top))
  route = "360,300 360,0 500,0 500,200 400,200 400,100 60,100 60,300"
  connector = redrawn(connector, route, [1, 2, 4])
  drag_target(edit connector, 10, 300)
  expect drawn(connector) == "360,300 360,0 500,0 500,-20 400,-20 400,-40 70,-40 70,300"
  expect hand_placed(connector) == [1, 2, 4]
}

// This took half a minute when the search tried the line of every former segment.
test "a saved scribble with one hand-placed segment is untangled quickly" {
  var rng = random.new(269), route = "60,0 60,-20", y = -20
  for _ in 0..100 {
    x = 121 + rng.below(1000)
    route += " {x},{y}"
    y = -500 + rng.below(1000)
    route += " {x},{y}"
  }

  var connector = Connector(wide_fixed(0, 0, :top), wide_fixed(2000, 1000, :top))
  connector = redrawn(connector, "{route} 2060,{y} 2060,1000", [1 + rng.below(200)])
  connector.drag_ends(wide_fixed(596, 69, :top), wide_fixed(790, 73, :top))
  expect_untangled(connector, 6, "y=244")
}
