// A route is a list of runs, in order from the source.

import ./ends { End, can_keep_out, share_a_box }
import ./geometry { Line, Rect }
import ./path { Segment, are_disjoint, keeps_out }
import ./terrain { distance_between, least_gap }
import ./totals { too_large }

// One of a route's segments.
internal data Run { segment: Segment, is_hand_placed: Bool }

internal fn Run.line(self) -> Line { @segment.line() }

// Each run is horizontal or vertical and isn't empty, and turns at a right angle into the next.
internal spec fn is_chain(runs: [Run]) -> Bool {
  (every run in runs { run.segment.is_straight() })
    and every i in 1..runs.size { runs[i - 1].segment.turns_into(runs[i].segment) }
}

// The runs are a chain that heads straight out from a port of each end.
internal spec fn joins(runs: [Run], source: End, target: End) -> Bool {
  runs.size > 0
    and is_chain(runs)
    and runs[0].segment.leaves(source)
    and runs[runs.size - 1].segment.enters(target)
}

internal spec fn has_placed(runs: [Run], line: Line) -> Bool {
  any run in runs { run.is_hand_placed and run.line() == line }
}

internal fn is_route(runs: [Run], source: End, target: End) -> Bool {
  claim result == joins(runs, source, target)

  runs.size > 0
    and runs.all(run => run.segment.is_straight())
    and (every i in 1..runs.size { runs[i - 1].segment.turns_into(runs[i].segment) })
    and runs[0].segment.leaves(source)
    and runs[runs.size - 1].segment.enters(target)
}

internal fn runs_through_a_box(runs: [Run], a: Rect, b: Rect) -> Bool {
  claim if is_chain(runs) {
    result == not every run in runs { keeps_out(run.segment, a, b) }
  }

  runs.any(run => run.segment.runs_through(a) or run.segment.runs_through(b))
}

// No two runs share a point, unless they're neighbors.
internal spec fn is_loop_free(runs: [Run]) -> Bool {
  every i in 0..runs.size {
    every j in i + 2..runs.size { are_disjoint(runs[i].segment, runs[j].segment) }
  }
}

// The number of pairs of runs that share a point, and aren't neighbors.
internal fn loop_count(runs: [Run]) -> Size {
  claim if result == 0 { is_loop_free(runs) }

  // From left to right, each run only has to be compared with those that begin before it ends.
  order = List.filled_by(runs.size, i => i).sorted_by(i => runs[i].segment.left())
  var loops: Size = 0
  for done, i in order {
    invariant if loops == 0 {
      every a in 0..done {
        every b in a + 1..order.size { are_clear(runs, order[a], order[b]) }
      }
    }

    for later in done + 1..order.size {
      invariant if loops == 0 {
        every b in done + 1..later { are_clear(runs, i, order[b]) }
      }

      j = order[later]
      if runs[j].segment.left() > runs[i].segment.right() { break }
      if (i - j).abs() > 1 and runs[i].segment.meets(runs[j].segment) {
        loops = Size.of(loops + 1) else too_large()
      }
    }
  }

  loops
}

spec fn are_clear(runs: [Run], i: Int, j: Int) -> Bool {
  0 <= i < runs.size
    and 0 <= j < runs.size
    and ((i - j).abs() <= 1 or not runs[i].segment.meets(runs[j].segment))
}

internal spec fn has_two_ends(runs: [Run]) -> Bool {
  runs.size > 0 and runs[0].segment.from != runs[runs.size - 1].segment.to
}

// Whether a route between these ends has the room to avoid a loop.
internal fn can_avoid_loops(source: End, target: End) -> Bool {
  claim result == (distance_between(source.box, target.box) >= 3 or share_a_box(source, target))

  distance_between(source.box, target.box) >= least_gap or share_a_box(source, target)
}

// A route from a box to itself never ends where it began, if the box offers another point. With
// room to avoid a loop and at most one hand-placed run, there's no loop at all.
internal spec fn obeys_loop_rule(runs: [Run], source: End, target: End) -> Bool {
  (not share_a_box(source, target) or has_two_ends(runs))
    and (not can_avoid_loops(source, target)
      or runs.count(run => run.is_hand_placed) > 1
      or is_loop_free(runs))
}

// Tests a route that wasn't built to obey that rule. The rule is what the claims mean, and never
// runs, so it stays apart from the code that it judges.
internal fn passes_loop_check(runs: [Run], source: End, target: End) -> Bool {
  require runs.size > 0
  claim if result { obeys_loop_rule(runs, source, target) }

  is_closed = runs[0].segment.from == runs[runs.size - 1].segment.to
  if is_closed and share_a_box(source, target) { return false }
  not can_avoid_loops(source, target)
    or runs.count(run => run.is_hand_placed) > 1
    or loop_count(runs) == 0
}

// No run is inside either box, unless an end has no way out.
internal spec fn stays_out(runs: [Run], source: End, target: End) -> Bool {
  not can_keep_out(source, target)
    or every run in runs { keeps_out(run.segment, source.box, target.box) }
}
