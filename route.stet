// A route is a list of runs, in order from the source.

import ./ends { End }
import ./geometry { Line, Rect }
import ./path { Segment }

// One of a route's segments.
internal data Run { segment: Segment, is_hand_placed: Bool }

internal fn Run.line(self) -> Line { @segment.line() }

// Each run is horizontal or vertical and isn't empty, and turns at a right angle into the next.
internal spec fn is_chain(runs: [Run]) -> Bool {
  (every run in runs { run.segment.is_straight() })
    and every i in 1..runs.size { runs[i - 1].segment.turns_into(runs[i].segment) }
}

// The runs are a chain that heads straight out from a port of each end.
internal spec fn joins(runs: [Run], source: End, target: End) -> Bool {
  runs.size > 0
    and is_chain(runs)
    and runs[0].segment.leaves(source)
    and runs[runs.size - 1].segment.enters(target)
}

internal spec fn has_placed(runs: [Run], line: Line) -> Bool {
  any run in runs { run.is_hand_placed and run.line() == line }
}

internal fn is_route(runs: [Run], source: End, target: End) -> Bool {
  claim result == joins(runs, source, target)

  runs.size > 0
    and runs.all(run => run.segment.is_straight())
    and (every i in 1..runs.size { runs[i - 1].segment.turns_into(runs[i].segment) })
    and runs[0].segment.leaves(source)
    and runs[runs.size - 1].segment.enters(target)
}

internal fn runs_through_a_box(runs: [Run], a: Rect, b: Rect) -> Bool {
  runs.any(run => run.segment.runs_through(a) or run.segment.runs_through(b))
}
