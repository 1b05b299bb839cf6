// A connector at one moment: its ends and its path. Each edit makes a new shape from an old one.

import ./covering { is_covered, resting_place }
import ./ends { End, Port, is_attached }
import ./geometry { Coordinate, Length, Line, Side }
import ./guides { Extent, Guide, dissolved, stretched }
import ./path { Path, Segment, loop_count }
import ./route { Run, joins }
import ./router
import ./terrain { Margin, are_apart }

internal type Shape {
  pub readonly source: End,
  pub readonly target: End,
  pub readonly source_side: Side,
  pub readonly target_side: Side,
  pub readonly path: Path,
  // There's one for each of the path's segments.
  pub readonly runs: List<Run>,
} where path.points.size >= 2 and runs.size == path.points.size - 1
  claim joins(@runs, @source, @target)
  claim every i, run in @runs {
    run.segment.from == @path.points[i] and run.segment.to == @path.points[i + 1]
  }
  claim is_attached(@source, Port { point: @path.points[0], side: @source_side })
  claim is_attached(@target, Port { point: @path.last(), side: @target_side })

internal fn Shape.new(source: End, target: End, margin: Margin) -> Shape {
  claim result.source == source and result.target == target

  routed(source, target, [], margin)
}

// Reroutes for ends that have moved.
internal fn Shape.with_ends(self, source: End, target: End, margin: Margin) -> Shape {
  claim result.source == source and result.target == target
  claim if source == @source and target == @target { identical(result, self) }

  if source == @source and target == @target { return self }
  (from, to) = (source.port(@source_side), target.port(@target_side))
  former = @guides().map(guide => {
    gives_way = guide.placed is some(extent)
      and is_covered(guide.line, extent.span, source.box, target.box, margin)
    if gives_way { Guide { line: guide.line } } else { guide }
  })

  guides = stretched(former, Guide { line: from.line() }, Guide { line: to.line() })

  // Segments haven't really lined up if joining them would go through a box.
  joined = dissolved(guides)
  path = Path.through(from.point, joined.map(guide => guide.line), to.point)
  is_blocked = path.runs_through(source.box) or path.runs_through(target.box)
  routed(source, target, if is_blocked { guides } else { joined }, margin)
}

// Slides one segment sideways, and makes it hand-placed.
internal fn Shape.with_segment_at(self, segment: Size, at: Coordinate, margin: Margin) -> Shape {
  claim result.source == @source and result.target == @target

  held = @runs[segment].segment
  if at == held.line().at { return self }
  wanted = Line { axis: held.axis(), at }
  line = Line { ..wanted, at: resting_place(wanted, held.span(), @source.box, @target.box, margin) }
  if line == held.line() { return self }

  var guides = @guides()
  guides[segment] = Guide { line, placed: Extent.of(held) }
  var shape = routed(@source, @target, dissolved(guides), margin)

  // Lining a segment up with an end straightens the connector, so it should follow that end again.
  last = shape.runs.size - 1
  for end in [0, last] {
    if shape.runs[end].line() == line { shape.runs[end].is_hand_placed = false }
  }

  // That may leave too few hand-placed segments to excuse a loop. While it's untangled, the end
  // keeps its side, so that the segment stays under the pointer.
  if not shape.has_forbidden_loop(margin) { return shape }
  source = if shape.runs[0].line() == line { @source.fixed_to(shape.source_side) } else { @source }
  target = if shape.runs[last].line() == line {
    @target.fixed_to(shape.target_side)
  } else {
    @target
  }

  following(router.find(source, target, shape.guides(), margin), @source, @target)
}

fn Shape.has_forbidden_loop(self, margin: Margin) -> Bool {
  are_apart(@source.box, @target.box, margin)
    and @runs.count(run => run.is_hand_placed) <= 1
    and loop_count(@path.segments()) > 0
}

// Returns the nearest position within reach that would dissolve some of a segment's bends, or else
// `at` itself.
internal fn Shape.snapped(self, segment: Size, at: Coordinate, reach: Length) -> Coordinate {
  claim (result - at).abs() <= reach

  own = @runs[segment].line()
  if at == own.at { return at }
  var lines = [segment - 2, segment + 2].filter_map(i => @runs.get(i)?.line())
  if segment <= 1 { lines.append(@source.ports().map(port => port.line())) }
  if segment >= @runs.size - 2 { lines.append(@target.ports().map(port => port.line())) }
  lines.retain(line => line.axis == own.axis and (line.at - at).abs() <= reach)
  lines.min_by(line => (line.at - at).abs())?.at else at
}

// Returns none if a box or a segment would be out of range.
internal fn Shape.shifted(self, dx: Coordinate, dy: Coordinate) -> Shape? {
  var runs = List<Run>()
  for done, run in @runs {
    invariant runs.size == done and every i, moved in runs { is_shifted(moved, @runs[i], dx, dy) }

    Segment { from, to } = run.segment
    runs.push(Run {
      ..run,
      segment: Segment { from: try from.shifted(dx, dy), to: try to.shifted(dx, dy) },
    })
  }

  following(runs, try @source.shifted(dx, dy), try @target.shifted(dx, dy))
}

internal spec fn is_shifted(run: Run, from: Run, dx: Int, dy: Int) -> Bool {
  (now, was) = (run.segment, from.segment)
  run.is_hand_placed == from.is_hand_placed
    and now.from.x == was.from.x + dx
    and now.from.y == was.from.y + dy
    and now.to.x == was.to.x + dx
    and now.to.y == was.to.y + dy
}

fn Shape.guides(self) -> List<Guide> {
  @runs.map(run => Guide {
    line: run.line(),
    placed: if run.is_hand_placed { Extent.of(run.segment) } else { none },
  })
}

fn routed(source: End, target: End, guides: [Guide], margin: Margin) -> Shape {
  claim result.source == source and result.target == target

  following(router.find(source, target, guides, margin), source, target)
}

internal fn following(take runs: List<Run>, source: End, target: End) -> Shape {
  proved require joins(runs, source, target)
  claim result.source == source and result.target == target

  (first, last) = (runs[0].segment, runs[runs.size - 1].segment)
  path = Path(List.filled_by(runs.size + 1, i => if i == 0 {
    first.from
  } else {
    runs[i - 1].segment.to
  }))

  (source_side, target_side) = (first.heading(), last.heading().opposite())
  Shape { source, target, source_side, target_side, path, runs }
}
