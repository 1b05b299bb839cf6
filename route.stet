// A route is a list of runs, in order from the source.

import ./ends { End }
import ./geometry { Line, Rect }
import ./path { Segment }

// One of a route's segments.
internal data Run { segment: Segment, is_hand_placed: Bool }

internal fn Run.line(self) -> Line { @segment.line() }

// Whether these runs are a tidy route, which heads straight out from a port of each end.
internal fn is_route(runs: [Run], source: End, target: End) -> Bool {
  runs.size > 0
    and runs.all(run => run.segment.is_straight())
    and (every i in 1..runs.size { runs[i - 1].segment.turns_into(runs[i].segment) })
    and runs[0].segment.leaves(source)
    and runs[runs.size - 1].segment.enters(target)
}

internal fn runs_through_a_box(runs: [Run], a: Rect, b: Rect) -> Bool {
  runs.any(run => run.segment.runs_through(a) or run.segment.runs_through(b))
}
