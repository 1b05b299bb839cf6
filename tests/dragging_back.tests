// Putting everything back in one drag restores what was there.

import elbow { Connector, Handle, Options, Rect }
import random
import ./helpers {
  at, block, drawn, facing, far, first, fixed_on, floating, hand_placed, random_end,
  random_obstacles, rect, slide,
}

const moved = Rect { ..far, x: 910 }

test "putting back the whole and the obstacles in either order restores even a route with a hit" {
  var connector = floating([block, far])
  connector.drag_whole(0, 50)
  connector.release()
  connector.drag_whole(10, 0)
  connector.drag_obstacles([block, moved])
  is_list_first = each(true, false)
  if is_list_first { connector.drag_obstacles([block, far]) }
  connector.drag_whole(0, 0)
  if not is_list_first { connector.drag_obstacles([block, far]) }
  expect drawn(connector) == "60,50 60,20 460,20 460,50" and connector.hits() == [0]
}

test "putting back a segment and the obstacles in either order restores the route" {
  var connector = Connector.restore(facing([]).save(), obstacles: [block, far])
  handle = connector.handles()[0]
  connector.drag_segment(handle, at(0, 200))
  connector.drag_obstacles([block, moved])
  is_list_first = each(true, false)
  if is_list_first { connector.drag_obstacles([block, far]) }
  connector.drag_segment(handle, handle.point)
  if not is_list_first { connector.drag_obstacles([block, far]) }
  expect drawn(connector) == "120,30 400,30" and connector.hits() == [0]
}

test "a segment that's dragged back isn't rerouted round an obstacle that came on the way" {
  var connector = Connector(fixed_on(first.box, :right), fixed_on(rect(400, 200, 120, 60), :left))
  handle = connector.handles()[1]
  connector.drag_segment(handle, at(300, 130))
  connector.drag_obstacles([rect(240, 100, 40, 40)])
  connector.drag_segment(handle, at(260, 130))
  connector.release()
  expect drawn(connector) == "120,30 260,30 260,230 400,230"
  expect hand_placed(connector).is_empty() and connector.hits() == [0]
}

test "a label that's dragged back has exactly the share that it had" {
  var connector = facing([])
  connector.drag_boxes(connector.source().box, rect(123, 0, 120, 60))
  connector.release()
  start = connector.label().point
  connector.drag_label(at(123, 30))
  connector.drag_label(start)
  connector.drag_boxes(connector.source().box, rect(420, 0, 120, 60))
  expect connector.label().point == at(270, 30)
}

type Held = ends | whole | segment | label

// Moves what's held this far from where it was at the start.
fn move_by(edit connector: Connector, start: Connector, held: Held, handle: Handle, by: Int) {
  (box, label) = (start.target().box, start.label().point)
  match held {
    :ends => connector.drag_boxes(start.source().box, Rect { ..box, x: box.x + by })
    :whole => connector.drag_whole(by, -by)
    :segment => connector.drag_segment(handle, at(handle.point.x + by, handle.point.y + by))
    :label => connector.drag_label(at(label.x + by, label.y + by))
  }
}

// It's opened among obstacles that it wasn't routed for, so a reroute would often show.
test "putting everything back restores the connector, whatever was held or done on the way" (
  seed: u64,
) {
  var rng = random.new(seed)
  options = Options { margin: 1 + rng.below(3), snap: rng.below(2), grid: 1 + rng.below(3) }
  var edited = Connector(random_end(edit rng, 20), random_end(edit rng, 20), options)
  for _ in 0..rng.below(3) { slide(edit edited, 0, rng.below(30) - 5) }
  start = Connector.restore(edited.save(), options, random_obstacles(edit rng, 20, 4))
  handle = start.handles()[rng.below(start.handles().size)]
  for held in Held.all {
    var connector = copy start
    move_by(edit connector, start, held, handle, rng.below(9))
    for _ in 0..3 {
      if rng.below(2) == 0 {
        move_by(edit connector, start, held, handle, rng.below(9) - 4)
      } else {
        connector.drag_obstacles(random_obstacles(edit rng, 20, 4))
      }
    }

    is_list_first = rng.below(2) == 0
    if is_list_first { connector.drag_obstacles(start.obstacles()) }
    move_by(edit connector, start, held, handle, 0)
    if not is_list_first { connector.drag_obstacles(start.obstacles()) }
    expect connector.save() == start.save()
  }
}
