// Compares the router with a slow search that tries every unit step of a small world.

import elbow { Connector, End, Options, Point, Rect }
import random
import ./helpers { random_end }
import ./rules { Exit, exits, expect_sound, runs_through, walked, with_margin }

const margin = 2

fn are_apart(a: Rect, b: Rect) -> Bool {
  a.x + a.width < b.x or b.x + b.width < a.x or a.y + a.height < b.y or b.y + b.height < a.y
}

// The fewest bends of any route that keeps its margin, and the shortest length with that many.
fn best_possible(source: End, target: End) -> (Int, Int) {
  zones = [with_margin(source.box, margin), with_margin(target.box, margin)]
  goals = exits(target).map(exit => walked(exit, margin))
  var queue = Heap<((Int, Int), Exit)>(), seen = Set<Exit>()
  for exit in exits(source) {
    queue.push(((0, margin), walked(exit, margin)), (a, b) => a.0 < b.0)
  }

  while queue.pop((a, b) => a.0 < b.0) is some(((bends, length), here)) {
    if seen.has(here) { continue }
    seen.add(here)
    if goals.has(Exit { ..here, dx: -here.dx, dy: -here.dy }) { return (bends, length + margin) }

    for turn in [1, -1] {
      turned = Exit { ..here, dx: here.dy * turn, dy: here.dx * turn }
      queue.push(((bends + 1, length), turned), (a, b) => a.0 < b.0)
    }

    next = walked(here, 1)
    (from, to) = (Point { x: here.x, y: here.y }, Point { x: next.x, y: next.y })
    if -6 < next.x < 28
        and -6 < next.y < 28
        and not zones.any(zone => runs_through(from, to, zone)) {
      queue.push(((bends, length + 1), next), (a, b) => a.0 < b.0)
    }
  }

  panic("boxes that are apart can always be joined")
}

test "a new connector has the fewest bends, and then the shortest length" (seed: u64) {
  var rng = random.new(seed)
  for _ in 0..4 {
    (source, target) = (random_end(edit rng, 16), random_end(edit rng, 16))
    if not are_apart(with_margin(source.box, margin), with_margin(target.box, margin)) { continue }
    connector = Connector(source, target, Options { margin })
    points = connector.points()
    var length = 0
    for i in 1..points.size {
      length += (points[i].x - points[i - 1].x).abs() + (points[i].y - points[i - 1].y).abs()
    }

    expect (points.size - 2, length) == best_possible(source, target)
  }
}

test "a new connector is sound between boxes that touch or overlap" (seed: u64) {
  var rng = random.new(seed)
  for _ in 0..30 {
    options = Options { margin: 1 + rng.below(4) }
    expect_sound(Connector(random_end(edit rng, 8), random_end(edit rng, 8), options))
  }
}

test "a new connector is sound at any size" (source: End, target: End, options: Options) {
  expect_sound(Connector(source, target, options))
}
