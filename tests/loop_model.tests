// Compares edited connectors with a slow search that tries every route through a small world.
//
// It has no obstacles, and only covers boxes that have room to avoid loops, with up to three
// hand-placed segments and seven bends. A long run finds the spare bend that README.md lists, on a
// connector from a box with no height to itself.

import elbow { Connector, End, Options, Rect }
import random { Rng }
import ./helpers { random_end, random_self_connector, slide }
import ./ranking { is_ahead, zone_with_share }
import ./rules {
  Exit, Piece, avoids_loops, bends_between, exits, is_in_line, line_of, loop_count, piece_between,
  pieces, point_of, reversed, runs_through, share_a_point, turns, walked,
}

const margin = 2
const world = 12

// A hand-placed segment, and whether the segment before it is one too.
type Placed { piece: Piece, is_after_placed: Bool }

type Model { zones: [Rect; 2], goals: List<Exit>, placed: List<Placed>, allows_loops: Bool }

// Whether any route has at most this many bends, keeps its margins, runs along the lines of the
// connector's hand-placed segments in order, and keeps each bend between two of them. Close boxes
// each take one of this many `parts` of their gap.
fn has_route(connector: Connector, bends: Int, parts: Int, allows_loops: Bool = false) -> Bool {
  all = pieces(connector)
  placed = List
    .filled_by(all.size, i => Placed {
      piece: all[i],
      is_after_placed: i > 0 and all[i - 1].is_hand_placed,
    })
    .filter(each => each.piece.is_hand_placed)
  (source, target) = (connector.source(), connector.target())
  (a, b) = (source.box, target.box)
  zones = [zone_with_share(a, b, margin, parts), zone_with_share(b, a, margin, parts)]
  exits(source).any(exit => {
    goals = exits(target).filter(goal => point_of(goal) != point_of(exit))
    not goals.is_empty()
      and Model { zones, goals, placed, allows_loops }.can_finish([], exit, bends)
  })
}

// This only saves time.
fn Model.least_bends(self, from: Piece, passed: Size) -> Int {
  if @placed.get(passed) is some(next) {
    return bends_between(from, next.piece) + @least_bends(next.piece, passed + 1)
  }

  @goals.map(goal => bends_between(from, line_of(goal))).min() else panic("an end has an exit")
}

// Tries each length for the next segment, and each turn after it.
fn Model.can_finish(self, done: [Piece], start: Exit, bends: Int) -> Bool {
  var passed = done.count(piece => piece.is_hand_placed), is_hand_placed = false
  if @placed.get(passed) is some(next) {
    is_hand_placed = is_in_line(next.piece, line_of(start))
    if is_hand_placed { passed += 1 } else if next.is_after_placed { return false }
  }

  if @least_bends(line_of(start), passed) > bends { return false }
  for length in 1..3 * world {
    (before, here) = (walked(start, length - 1), walked(start, length))
    piece = piece_between(point_of(start), point_of(here), is_hand_placed)
    not_neighbors = done[..max(0, done.size - 1)]
    if not @allows_loops and not_neighbors.any(other => share_a_point(other, piece)) { break }
    back = reversed(here)
    if passed == @placed.size and @goals.has(back) { return true }

    // A route is only inside a margin on its way straight out of one box, or into the other.
    is_arriving = @goals.any(
      goal => goal.dx == back.dx and goal.dy == back.dy and is_ahead(goal, point_of(here))
    )
    is_near = @zones.map(zone => runs_through(point_of(before), point_of(here), zone))
    is_let_in = (is_near[0] and done.is_empty()) or (is_near[1] and is_arriving)
    if is_near.has(true) and not is_let_in { break }
    if max((here.x - world / 2).abs(), (here.y - world / 2).abs()) > world + 4 { break }
    for turned in turns(here) {
      if bends > 0 and @can_finish(copy done + [piece], turned, bends - 1) { return true }
    }
  }

  false
}

const options = Options { margin, snap: 0 }

test "no bend is wasted on a loop, and no loop stays that could go for free" (seed: u64) {
  var rng = random.new(seed)
  connector = Connector(random_end(edit rng, world), random_end(edit rng, world), options)
  check_edits(edit rng, connector)
}

test "on one box, no bend is wasted on a loop, and no loop stays that could go for free" (
  seed: u64,
) {
  var rng = random.new(seed)
  connector = random_self_connector(edit rng, world / 2, options)
  check_edits(edit rng, connector)
}

fn check_edits(edit rng: Rng, take connector: Connector) {
  for _ in 0..3 {
    before = pieces(connector)
    slide(edit connector, rng.below(before.size), rng.below(world + 12) - 4)

    // A drag also holds a segment that lines up with an end, and the model can't see that.
    now = pieces(connector)
    if now.any(piece => piece.is_hand_placed and not before.any(was => is_in_line(was, piece))) {
      expect_best(connector)
    }

    // The box moves a little, or a lot.
    target = connector.target()
    for end in [
      End { ..target, box: Rect { ..target.box, x: target.box.x + 1 } },
      random_end(edit rng, world),
    ] {
      if end == target { continue }
      connector.drag_ends(connector.source(), end)
      expect_best(connector)
      connector.cancel()
    }
  }
}

fn expect_best(connector: Connector) {
  bends = connector.points().size - 2
  if not avoids_loops(connector) or bends > 7 { return }
  is_several = pieces(connector).count(piece => piece.is_hand_placed) > 1
  if bends > 0 {
    expect not has_route(connector, bends - 1, parts: 2, allows_loops: is_several)
  }

  if loop_count(connector) > 0 { expect not has_route(connector, bends, parts: 3) }
}
