// Hand-placed segments that share a line each stay at their own place.

import elbow { Connector, Options }
import ./helpers { drag_target, drawn, first, fixed_on, hand_placed, rect, slide }
import ./rules { loop_count, pieces }

// The stretch that each hand-placed segment takes up.
fn stretches(connector: Connector) -> List<(Int, Int)> {
  pieces(connector).filter(piece => piece.is_hand_placed).map(piece => (piece.low, piece.high))
}

test "a drag onto the line of another doesn't undo that one" {
  (source, target) =
    (fixed_on(rect(0, 100, 120, 60), :left), fixed_on(rect(440, 0, 120, 60), :bottom))
  var connector = Connector(source, target, Options { grid: 20 })
  slide(edit connector, pieces(connector).find_where(piece => piece.at == 80) else never, 140)
  expect drawn(connector) == "0,130 -20,130 -20,180 140,180 140,140 500,140 500,60"
  slide(edit connector, 0, 140)
  expect pieces(connector).all(piece => not piece.is_hand_placed or piece.at == 140)
  expect stretches(connector) is [(_, right), (140, 500)] and -20 <= right <= 0
  expect loop_count(connector) == 0
}

const wall = rect(420, -40, 80, 160)
const matched = "120,30 140,30 140,0 400,0 400,-60 520,-60 520,0 780,0 780,30"

fn on_each_side_of_a_wall() -> Connector {
  (source, target) = (fixed_on(first.box, :right), fixed_on(rect(800, 0, 120, 60), :left))
  var connector = Connector(source, target, Options { grid: 10 }, [wall])
  slide(edit connector, 0, 0)
  slide(edit connector, connector.handles().size - 1, 0)
  connector
}

test "nor is it ignored" {
  connector = on_each_side_of_a_wall()
  expect drawn(connector) == "{matched} 800,30" and hand_placed(connector) == [2, 6]
}

test "both outlive saving and a move, and join when nothing is between them" {
  var connector = Connector.restore(on_each_side_of_a_wall().save(), Options { grid: 10 }, [wall])
  drag_target(edit connector, 820, 0)
  connector.release()
  expect drawn(connector) == "{matched} 820,30" and hand_placed(connector) == [2, 6]
  connector.drag_obstacles([])
  expect drawn(connector) == "120,30 140,30 140,0 780,0 780,30 820,30"
  expect hand_placed(connector) == [2]
}
