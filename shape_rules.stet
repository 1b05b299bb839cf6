// What the claims about an edit mean. They take the shape after it, and the one before.

part of shape

// After the ends have moved, each hand-placed segment is still on its line and still hand-placed,
// unless a box lies on it or it dissolves.
internal spec fn Shape.keeps_placed_of(self, before: Shape, margin: Margin) -> Bool {
  lines = before.lines_for_ends(@source, @target, margin)
  every run in before.runs {
    if run.is_hand_placed and not is_under_a_box(run.line(), run.segment.span(), @source, @target) {
      has_placed(@runs, run.line()) or may_dissolve(lines, run.line())
    }
  }
}

// Each hand-placed segment is still on its line and still hand-placed, with no exceptions.
internal spec fn Shape.keeps_all_placed_of(self, before: Shape) -> Bool {
  every run in before.runs {
    if run.is_hand_placed { has_placed(@runs, run.line()) }
  }
}

spec fn is_under_a_box(line: Line, span: Span, source: End, target: End) -> Bool {
  lies_on(line, span, source.box) or lies_on(line, span, target.box)
}

spec fn Shape.lines(self) -> [Line] { @runs.map(run => run.line()) }

// The segments' lines, if each floating end kept its side, and each end took its segment along or
// else got a new one.
spec fn Shape.lines_for_ends(self, source: End, target: End, margin: Margin) -> [Line] {
  from = if stays(@runs[0], source, target, margin) { 0 } else { 1 }
  to = if stays(@runs[@runs.size - 1], source, target, margin) {
    @runs.size
  } else {
    @runs.size - 1
  }

  [source.port_preferring(@source_side).line()]
    + @lines()[from..max(from, to)]
    + [target.port_preferring(@target_side).line()]
}

spec fn stays(run: Run, source: End, target: End, margin: Margin) -> Bool {
  run.is_hand_placed
    and not is_covered(run.line(), run.segment.span(), source.box, target.box, margin)
}

// A pointer sends a segment to `at`. That's the nearest grid line, unless the pointer is back where
// the segment was, or it or that line is within reach of a position that lines the segment up.
internal spec fn Shape.snaps_to(
  self,
  segment: Int,
  pointer: Coordinate,
  reach: Length,
  grid: Spacing,
  at: Coordinate,
) -> Bool {
  if pointer == @runs.get(segment)?.line().at { return at == pointer }
  if @lines_up_near(segment, pointer, reach) {
    return @lines_up_nearest(segment, pointer, reach, at)
  }

  any line: Coordinate {
    is_nearest_grid_line(line, pointer, grid)
      and if @lines_up_near(segment, line, reach) {
        @lines_up_nearest(segment, line, reach, at)
      } else {
        at == line
      }
  }
}

spec fn Shape.lines_up_near(self, segment: Int, from: Coordinate, reach: Length) -> Bool {
  any position: Coordinate {
    @lines_up(segment, position) and (position - from).abs() <= reach
  }
}

spec fn Shape.lines_up_nearest(
  self,
  segment: Int,
  from: Coordinate,
  reach: Length,
  at: Coordinate,
) -> Bool {
  @lines_up(segment, at) and (at - from).abs() <= reach and every position: Coordinate {
    if @lines_up(segment, position) { (at - from).abs() <= (position - from).abs() }
  }
}

// There the segment would be in line with the next one but one, or with a port of an end that's at
// most one bend away.
spec fn Shape.lines_up(self, segment: Int, at: Coordinate) -> Bool {
  held = @runs.get(segment) else return false
  line = Line { ..held.line(), at }
  @runs.get(segment - 2)?.line() == line
    or @runs.get(segment + 2)?.line() == line
    or (segment <= 1 and has_port_on(@source, line))
    or (segment >= @runs.size - 2 and has_port_on(@target, line))
}

spec fn has_port_on(end: End, line: Line) -> Bool {
  any side: Side { end.allows(side) and end.port(side).line() == line }
}

// A segment has been dragged to `at`, and rests there unless a box lies on it there.
internal spec fn Shape.is_slid_from(self, before: Shape, segment: Int, at: Coordinate) -> Bool {
  opaque
  any rest: Coordinate { @rests_at(before, segment, at, rest) }
}

spec fn Shape.rests_at(
  self,
  before: Shape,
  segment: Int,
  at: Coordinate,
  rest: Coordinate,
) -> Bool {
  held = before.runs.get(segment)?.segment else return false
  (rest == at or is_under_a_box(Line { axis: held.axis(), at }, held.span(), @source, @target))
    and if rest == held.line().at {
      identical(self, before)
    } else {
      @keeps_placed_with(before, segment, Line { axis: held.axis(), at: rest })
    }
}

// The dragged segment is on `line`, and the other hand-placed ones are on theirs, unless they
// dissolve. They're all hand-placed, unless the dragged one has lined up with an end.
spec fn Shape.keeps_placed_with(self, before: Shape, segment: Int, line: Line) -> Bool {
  require 0 <= segment < before.runs.size

  lines = before.lines().with_item_at(segment, line)
  every i, run in before.runs {
    if i == segment or run.is_hand_placed {
      has_placed(@runs, lines[i])
        or may_dissolve(lines, lines[i])
        or (lines[i] == line and @ends_on(line))
    }
  }
}

spec fn Shape.ends_on(self, line: Line) -> Bool {
  @runs[0].line() == line or @runs[@runs.size - 1].line() == line
}

// Every segment has been carried along by the same offset, and is as hand-placed as it was.
internal spec fn Shape.is_shifted_from(self, before: Shape, dx: Int, dy: Int) -> Bool {
  @runs.size == before.runs.size
    and every i, run in @runs { is_shifted(run, before.runs[i], dx, dy) }
}

spec fn is_shifted(run: Run, from: Run, dx: Int, dy: Int) -> Bool {
  (now, was) = (run.segment, from.segment)
  run.is_hand_placed == from.is_hand_placed
    and now.from.x == was.from.x + dx
    and now.from.y == was.from.y + dy
    and now.to.x == was.to.x + dx
    and now.to.y == was.to.y + dy
}

internal spec fn Shape.obeys_loop_rule(self) -> Bool { obeys_loop_rule(@runs, @source, @target) }

spec fn Shape.has_its_two_ends(self) -> Bool {
  not share_a_box(@source, @target) or has_two_ends(@runs)
}
