// Compares the router with a slow search that tries every unit step of a small world. That only
// covers new connectors, between boxes that are more than two margins apart.

import elbow { Connector, End, Options }
import random
import ./helpers { random_end }
import ./rules {
  Exit, exits, expect_sound, gap_between, length, point_of, reversed, runs_through, turns, walked,
  with_margin,
}

const margin = 2

// The fewest bends of any route that keeps its margin, and the shortest length with that many.
fn best_possible(source: End, target: End) -> (Int, Int) {
  zones = [with_margin(source.box, margin), with_margin(target.box, margin)]
  goals = exits(target).map(exit => walked(exit, margin))
  var queue = Heap<((Int, Int), Exit)>(), seen = Set<Exit>()
  for exit in exits(source) {
    queue.push(((0, margin), walked(exit, margin)), (a, b) => a.0 < b.0)
  }

  while queue.pop((a, b) => a.0 < b.0) is some(((bends, so_far), here)) {
    if seen.has(here) { continue }
    seen.add(here)
    if goals.has(reversed(here)) { return (bends, so_far + margin) }

    for turned in turns(here) {
      queue.push(((bends + 1, so_far), turned), (a, b) => a.0 < b.0)
    }

    next = walked(here, 1)
    (from, to) = (point_of(here), point_of(next))
    if -6 < next.x < 28
        and -6 < next.y < 28
        and not zones.any(zone => runs_through(from, to, zone)) {
      queue.push(((bends, so_far + 1), next), (a, b) => a.0 < b.0)
    }
  }

  panic("boxes that are apart can always be joined")
}

test "a new connector has the fewest bends, and then the shortest length" (seed: u64) {
  var rng = random.new(seed)
  for _ in 0..4 {
    (source, target) = (random_end(edit rng, 16), random_end(edit rng, 16))
    if gap_between(source.box, target.box) <= 2 * margin { continue }
    connector = Connector(source, target, Options { margin })
    expect (connector.points().size - 2, length(connector)) == best_possible(source, target)
  }
}

test "a new connector is sound between boxes that touch or overlap" (seed: u64) {
  var rng = random.new(seed)
  for _ in 0..30 {
    options = Options { margin: 1 + rng.below(4) }
    expect_sound(Connector(random_end(edit rng, 8), random_end(edit rng, 8), options))
  }
}

test "a new connector is sound at any size" (source: End, target: End, options: Options) {
  expect_sound(Connector(source, target, options))
}
