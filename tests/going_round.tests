// Connectors with nothing hand-placed go round the diagram's other boxes.

import elbow { Connector, End, Options, Rect }
import random
import ./helpers {
  at, block, drag_target, drawn, facing, far, first, fixed_on, floating, random_end,
  random_obstacles, random_options, rect, redrawn, second,
}
import ./rules { expect_sound, length, loop_count }

const straight = "120,30 400,30"
const over_the_block = "60,0 60,-30 460,-30 460,0"

test "a new connector goes round a block, and ignores its own boxes and their lane" {
  connector =
    each(floating([block]), floating([first.box, block, second.box, rect(-40, -10, 600, 100)]))
  expect drawn(connector) == over_the_block and connector.hits().is_empty()
}

test "a detour comes and goes with its obstacle" {
  var connector = floating([Rect { ..block, y: 300 }])
  expect drawn(connector) == straight
  connector.drag_obstacles([block])
  expect drawn(connector) == over_the_block and connector.hits().is_empty()
  connector.drag_obstacles([Rect { ..block, y: -300 }])
  expect drawn(connector) == straight
  connector.drag_obstacles([block])
  connector.cancel()
  expect drawn(connector) == straight and connector.hits().is_empty()
  connector.reset()
  expect drawn(connector) == straight
  connector.drag_obstacles([block])
  connector.release()
  expect drawn(connector) == over_the_block
  connector.drag_obstacles([])
  expect drawn(connector) == straight
}

test "when only obstacles change, a route that ties with the best stays" {
  end = End { box: rect(0, 0, 100, 100) }
  route = each(
    "50,0 50,-20 120,-20 120,50 100,50",
    "100,50 120,50 120,-20 50,-20 50,0",
    "0,50 -20,50 -20,120 50,120 50,100",
    "50,100 50,120 -20,120 -20,50 0,50",
  )

  var connector = redrawn(Connector(end, end), route, [])
  connector.drag_obstacles([block])
  expect drawn(connector) == route
}

test "a saved loop goes when the obstacles change" {
  var connector =
    redrawn(facing([]), "120,30 300,30 300,90 200,90 200,-30 350,-30 350,30 400,30", [2])
  connector.drag_obstacles([Rect { ..block, y: 500 }])
  expect loop_count(connector) == 0
}

test "dragging a box and an obstacle back restores the route" {
  var connector = floating([block])
  connector.drag_boxes(first.box, Rect { ..second.box, y: 200 }, [Rect { ..block, y: -60 }])
  connector.drag_boxes(first.box, second.box)
  expect drawn(connector) == "60,60 60,80 460,80 460,60"
  connector.drag_obstacles([block])
  expect connector.save() == floating([block]).save()
}

test "with no way round, a connector runs inside obstacles for as short a distance as it can" {
  var walls = copy [
    rect(340, -100, 20, 260),
    rect(360, -100, 200, 40),
    rect(360, 120, 200, 40),
    rect(560, -100, 40, 260),
  ][..]

  var connector = facing(walls)
  expect drawn(connector) == straight and connector.hits() == [0]
  walls.remove(1)
  connector.drag_obstacles(walls)
  expect connector.points().size - 2 == 4 and length(connector) == 580
  expect drawn(connector).ends_with("380,-120 380,30 400,30") and connector.hits().is_empty()
}

test "an end that's buried in an obstacle leaves it by the nearest edge" {
  connector = facing([rect(110, 25, 200, 100)])
  expect drawn(connector).starts_with("120,30 121,30 121,5") and connector.hits() == [0]
}

// Turning up at x = 141 would miss the obstacle, but is a longer way through the target's box.
test "an end that's buried in the other box takes the shortest way out, even into an obstacle" {
  (source, target) = (fixed_on(first.box, :right), fixed_on(rect(100, 20, 200, 100), :right))
  connector = Connector(source, target, obstacles: [rect(110, -10, 30, 35)])
  expect drawn(connector).starts_with("120,30 121,30 121,20 ") and connector.hits() == [0]
}

test "an obstacle with no thickness is avoided too" {
  connector = floating([each(rect(260, -50, 0, 200), rect(260, 30, 0, 0), rect(200, 30, 90, 0))])
  expect connector.points().size - 2 == 2 and connector.hits().is_empty()
}

test "dragging the whole and opening leave hits until the next reroute" {
  var connector = floating([block])
  connector.drag_whole(0, 50)
  connector.release()
  expect drawn(connector) == "60,50 60,20 460,20 460,50" and connector.hits() == [0]
  var opened = Connector.restore(connector.save(), Options {}, [block])
  expect drawn(opened) == drawn(connector) and opened.hits() == [0]
  drag_target(edit opened, 420, 50)
  expect drawn(opened) == "60,110 60,130 480,130 480,110" and opened.hits().is_empty()
}

test "giving the same list again leaves a hit, and any other list reroutes" {
  var connector = floating([block])
  connector.drag_whole(0, 50)
  connector.release()
  connector.drag_obstacles([block])
  connector.release()
  expect drawn(connector) == "60,50 60,20 460,20 460,50" and connector.hits() == [0]
  connector.drag_obstacles([block, far])
  expect drawn(connector) == "60,110 60,130 460,130 460,110" and connector.hits().is_empty()
}

test "a swimlane that holds neither end is gone round, unless it's left out of the list" {
  lanes = [0, 200, 400].map(y => rect(0, y, 2000, 200))
  (source, target) = (End { box: rect(900, 70, 120, 60) }, End { box: rect(900, 470, 120, 60) })
  var connector = Connector(source, target, obstacles: lanes)
  expect drawn(connector) == "900,100 -20,100 -20,500 900,500" and connector.hits().is_empty()
  connector.drag_obstacles([lanes[0], lanes[2]])
  expect drawn(connector) == "960,130 960,470" and connector.hits().is_empty()
}

test "a connector from a box to itself takes a corner that's free" {
  end = End { box: rect(0, 0, 100, 40) }
  connector = Connector(end, end, obstacles: [rect(110, -60, 60, 140)])
  expect_sound(connector)
  points = connector.points()
  expect points.size - 2 == 3 and length(connector) == 150 and loop_count(connector) == 0
  expect (points.first() == at(0, 20) or points.last() == at(0, 20)) and connector.hits().is_empty()
}

test "a connector crosses a ragged flowchart of 200 boxes without a hit" {
  var rng = random.new(each(1, 2, 3))
  boxes = List.filled_by(200, i => {
    rect(i % 20 * 200 + rng.below(40), i / 20 * 140 + rng.below(40), 100 + rng.below(40), 60)
  })

  connector = Connector(fixed_on(boxes[42], :bottom), End { box: boxes[157] }, obstacles: boxes)
  expect_sound(connector)
  expect connector.hits().is_empty() and loop_count(connector) == 0
}

test "an obstacle that's out of the way changes nothing" (seed: u64) {
  var rng = random.new(seed)
  (obstacles, options) = (random_obstacles(edit rng, 20, 6), random_options(edit rng))
  var connector = Connector(random_end(edit rng, 20), random_end(edit rng, 20), options, obstacles)
  before = connector.save()
  connector.drag_obstacles(obstacles + [Rect { x: 100, y: 100, width: 5, height: 5 }])
  expect connector.save() == before
}
