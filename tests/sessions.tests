// Edits connectors at random in a small, crowded world, and checks the rules after each edit.

import elbow { Connector, Options }
import random { Rng }
import ./edits { move_ends, move_label, move_obstacles, slide_segment }
import ./helpers { random_end, random_options, random_self_connector }
import ./rules {
  distance_to_label, expect_hits_listed, expect_no_forbidden_loop, expect_sound, length, pieces,
}

fn check_rules(edit rng: Rng, take connector: Connector, world: Int) {
  var share = (1, 2)
  for _ in 0..16 {
    if rng.below(6) == 0 {
      share = move_label(edit rng, edit connector, world) else share
    }

    before = pieces(connector)
    if rng.below(3) == 0 {
      move_ends(edit rng, edit connector, world)
    } else {
      slide_segment(edit rng, edit connector, world)
    }

    expect_sound(connector)
    expect_no_forbidden_loop(connector)
    expect distance_to_label(connector) == length(connector) * share.0 / share.1
    if rng.below(8) == 0 {
      connector.cancel()
      expect pieces(connector) == before
    } else {
      connector.release()
    }
  }

  expect Connector.restore(connector.save(), connector.options).handles() == connector.handles()
}

test "the rules hold through any session" (seed: u64) {
  var rng = random.new(seed)
  world = [8, 16, 40][rng.below(3)]
  options = random_options(edit rng)
  connector = Connector(random_end(edit rng, world), random_end(edit rng, world), options)
  check_rules(edit rng, connector, world)
}

test "the rules hold through any session on one box" (seed: u64) {
  var rng = random.new(seed)
  options = random_options(edit rng)
  connector = random_self_connector(edit rng, 4, options)
  check_rules(edit rng, connector, 4)
}

test "the rules hold through any session on a grid" (seed: u64) {
  var rng = random.new(seed)
  world = [8, 16, 40][rng.below(3)]
  options = Options { ..random_options(edit rng), grid: 2 + rng.below(8) }
  connector = Connector(random_end(edit rng, world), random_end(edit rng, world), options)
  check_rules(edit rng, connector, world)
}

// A long session soon has many hand-placed segments, so this is short, and keeps to one or two.
fn check_short_session(edit rng: Rng, take connector: Connector, world: Int) {
  for is_slide in [true, false, false, true] {
    if is_slide {
      slide_segment(edit rng, edit connector, world)
    } else {
      move_ends(edit rng, edit connector, world)
    }

    expect_sound(connector)
    expect_no_forbidden_loop(connector)
    connector.release()
  }
}

test "one hand-placed segment never leads to a loop" (seed: u64) {
  var rng = random.new(seed)
  for _ in 0..8 {
    world = [16, 40][rng.below(2)]
    options = random_options(edit rng)
    connector = Connector(random_end(edit rng, world), random_end(edit rng, world), options)
    check_short_session(edit rng, connector, world)
  }
}

test "one hand-placed segment never leads to a loop on one box, or between close boxes" (
  seed: u64,
) {
  var rng = random.new(seed)
  options = Options { margin: 2 + rng.below(8), snap: rng.below(2) }
  on_one_box = random_self_connector(edit rng, 4, options)
  check_short_session(edit rng, on_one_box, 12)
  for _ in 0..3 {
    close = Connector(random_end(edit rng, 16), random_end(edit rng, 16), options)
    check_short_session(edit rng, close, 16)
  }
}

test "the rules hold through any session among obstacles" (seed: u64) {
  var rng = random.new(seed)
  (world, options) = ([8, 16, 30][rng.below(3)], random_options(edit rng))
  var connector = if rng.below(4) == 0 {
    random_self_connector(edit rng, world, options)
  } else {
    Connector(random_end(edit rng, world), random_end(edit rng, world), options)
  }

  for done in 0..7 {
    before = copy connector
    match if done == 0 { 0 } else { rng.below(4) } {
      0 => move_obstacles(edit rng, edit connector, world)
      1 => { move_ends(edit rng, edit connector, world) }
      else => { slide_segment(edit rng, edit connector, world) }
    }

    expect_sound(connector)
    expect_no_forbidden_loop(connector)
    expect_hits_listed(connector)

    // With nothing hand-placed, it does as well as a new connector, which the slow search checks.
    if not connector.hits().is_empty()
        and pieces(connector).all(piece => not piece.is_hand_placed) {
      expect not Connector(connector.source(), connector.target(), options, connector.obstacles())
        .hits()
        .is_empty()
    }

    if rng.below(8) == 0 {
      connector.cancel()
      expect connector.save() == before.save() and connector.obstacles() == before.obstacles()
    }

    connector.release()
  }
}
