// The rules for loops hold among obstacles, and come before going round them.

import elbow { Connector, End, Options, Rect }
import ./helpers { drawn, fixed, fixed_on, placed_lines, rect, slide }
import ./rules { expect_sound, loop_count }

// A loose end that leaves to the right, into a dead end whose walls are this far from it.
fn in_a_dead_end(room: Int) -> Connector {
  walls = [rect(-50, -room - 10, 110, 10), rect(-50, room, 110, 10), rect(50, -room, 10, 2 * room)]
  Connector(
    fixed_on(rect(0, 0, 0, 0), :right),
    End { box: rect(-300, -30, 120, 60) },
    obstacles: walls,
  )
}

test "a connector turns round in a dead end without passing through its own end" {
  connector = in_a_dead_end(each(2, 10, 40))
  expect_sound(connector)
  expect loop_count(connector) == 0 and connector.hits().is_empty()
}

test "if the only way round is a loop, a connector hits an obstacle" {
  connector = in_a_dead_end(1)
  expect loop_count(connector) == 0 and connector.hits().size == 1
}

test "avoiding a loop doesn't keep a route off an obstacle's margin" {
  (source, target) = (fixed_on(rect(2, 18, 0, 3), :top), fixed_on(rect(5, 18, 6, 0), :left))
  connector = Connector(source, target, Options { margin: 2 }, [rect(3, 15, 1, 5)])
  expect drawn(connector) == "2,18 2,16 1,16 1,13 6,13 6,17 4,17 4,18 5,18"
}

// Each of the many ways through these is cheaper than the bends that avoid the loop.
fn slalom() -> List<Rect> {
  List.filled_by(
    12,
    i => rect(
      300 + 150 * i,
      if i % 2 == 0 { -3000 - 50 * i } else { -100 - i },
      50,
      3100 + 50 * i + i,
    ),
  )
}

test "a pull ties no pigtail, however many ways there are through the diagram" {
  walls = slalom() + [rect(200, -3800, 2000, 800), rect(200, 2900, 2000, 800)]
  var connector = Connector(fixed(0, 0, :right), fixed(2100, 0, :left), obstacles: walls)
  slide(edit connector, 0, each(-70, 80))
  expect_sound(connector)
  expect placed_lines(connector).size == 1
  expect loop_count(connector) == 0 and connector.hits().is_empty()
}

// In each of these, the search for the best route with no loop reaches its limit.
test "past the limit on tries, a quicker search still goes round what it can" {
  walls = [
    rect(8, 4, 0, 3),
    rect(5, 4, 3, 6),
    rect(1, 4, 2, 2),
    rect(9, 5, 2, 6),
    rect(10, 3, 2, 5),
  ]
  (source, target) = (fixed_on(rect(5, 2, 6, 1), :bottom), End { box: rect(5, 7, 3, 5) })
  var connector = Connector(source, target, Options { margin: 1, snap: 2 }, walls)
  slide(edit connector, 0, 17)
  expect placed_lines(connector) == ["x=17"] and loop_count(connector) == 0

  // The source's first step is onto both of these.
  expect connector.hits() == [0, 1]
}

test "there's no loop even where the quicker search fails too" {
  walls = [
    rect(2, 5, 2, 3),
    rect(8, 1, 5, 6),
    rect(1, 7, 1, 5),
    rect(6, 2, 3, 2),
    rect(3, 5, 3, 6),
    rect(4, 3, 5, 1),
  ]
  (source, target) = (fixed_on(rect(6, 5, 1, 0), :right), fixed_on(rect(5, 9, 5, 1), :top))
  var connector = Connector(source, target, Options { margin: 2, snap: 2 }, walls)
  slide(edit connector, 3, -1)
  expect_sound(connector)
  expect placed_lines(connector) == ["x=-1"] and loop_count(connector) == 0
}
