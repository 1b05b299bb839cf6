// A connector at one moment: its ends and its path. Each edit makes a new shape from an old one.

part lining_up
part shape_rules

import ./covering { is_covered, lies_on, resting_position }
import ./ends { End, Port, is_attached, is_buried, share_a_box }
import ./geometry { Coordinate, Length, Line, Rect, Side, Span }
import ./grid { Spacing, is_nearest_grid_line, nearest_grid_line }
import ./guides { Extent, Guide, dissolved, has_placed_guide, may_dissolve, stretched }
import ./obstacles { crowds, hit_by }
import ./path { Path, Segment }
import ./rerouter { Rerouter }
import ./route {
  Run, can_avoid_loops, has_placed, has_two_ends, joins, loop_count, obeys_loop_rule, stays_out,
}
import ./terrain { Margin, ends_can_keep_out }
import ./totals { too_large }

internal type Shape {
  pub readonly source: End,
  pub readonly target: End,
  pub readonly source_side: Side,
  pub readonly target_side: Side,
  pub readonly path: Path,
  // There's one for each of the path's segments.
  pub readonly runs: List<Run>,
} where path.points.size >= 2 and runs.size == path.points.size - 1
  claim joins(@runs, @source, @target) and stays_out(@runs, @source, @target)
  claim @source_side == @runs[0].segment.heading()
  claim @target_side == @runs[@runs.size - 1].segment.heading().opposite()
  claim every i, run in @runs {
    run.segment.from == @path.points[i] and run.segment.to == @path.points[i + 1]
  }
  claim is_attached(@source, Port { point: @path.points[0], side: @source_side })
  claim is_attached(@target, Port { point: @path.last(), side: @target_side })

internal fn Shape.new(source: End, target: End, obstacles: [Rect], margin: Margin) -> Shape {
  claim result.source == source and result.target == target
  claim result.obeys_loop_rule()

  var rerouter = Rerouter(obstacles, margin)
  routed(source, target, [], edit rerouter)
}

// Reroutes for ends that have moved.
internal fn Shape.with_ends(
  self,
  source: End,
  target: End,
  obstacles: [Rect],
  margin: Margin,
) -> Shape {
  claim result.source == source and result.target == target
  claim if source == @source and target == @target { identical(result, self) }
  claim result.keeps_placed_of(self, margin)
  claim (source == @source and target == @target) or result.obeys_loop_rule()

  if source == @source and target == @target { return self }
  (from, to) = (source.port_preferring(@source_side), target.port_preferring(@target_side))
  guides = @guides_for_ends(source, target, margin)

  joined = dissolved(guides)
  path = Path.through(from.point, joined.map(guide => guide.line), to.point)
  wanted = if is_blocked(path, source, target) { guides } else { joined }
  var rerouter = Rerouter(obstacles, margin)
  routed(source, target, wanted, edit rerouter)
}

// Reroutes for obstacles that have changed, while the ends haven't. The route only changes if
// another ranks higher, or if it was saved in a shape that no reroute may leave.
internal fn Shape.with_obstacles(self, obstacles: [Rect], margin: Margin) -> Shape {
  claim result.source == @source and result.target == @target
  claim result.keeps_all_placed_of(self) and result.obeys_loop_rule()

  var rerouter = Rerouter(obstacles, margin)
  @rerouted(edit rerouter)
}

fn Shape.rerouted(self, edit rerouter: Rerouter) -> Shape {
  claim result.source == @source and result.target == @target
  claim result.keeps_all_placed_of(self) and result.obeys_loop_rule()

  shape = routed(@source, @target, @guides(), edit rerouter)
  if shape.runs == @runs or @has_forbidden_loop() or @has_ends_on_one_point() { return shape }
  if rerouter.should_replace(shape.runs, @runs, @source, @target) { shape } else { self }
}

// Segments haven't really lined up if the path that joins them is empty, goes through a box, or
// meets an end from behind.
fn is_blocked(path: Path, source: End, target: End) -> Bool {
  segments = path.segments()
  if segments.is_empty() { return true }
  (first, last) = (segments[0], segments[segments.size - 1])
  path.runs_through(source.box)
    or path.runs_through(target.box)
    or source.faces_away(first.from, first.heading())
    or target.faces_away(last.to, last.heading().opposite())
}

// The guides, once the end segments have followed their ends and those under a box have given way.
fn Shape.guides_for_ends(self, source: End, target: End, margin: Margin) -> List<Guide> {
  claim result.map(guide => guide.line) == @lines_for_ends(source, target, margin)
  claim every run in @runs {
    if run.is_hand_placed and not is_under_a_box(run.line(), run.segment.span(), source, target) {
      has_placed_guide(result, run.line())
    }
  }

  former = @guides().map(guide => {
    gives_way = guide.placed is some(extent)
      and is_covered(guide.line, extent.span, source.box, target.box, margin)
    if gives_way { Guide { line: guide.line } } else { guide }
  })

  prove former.map(guide => guide.line) == @lines()
  (from, to) = (source.port_preferring(@source_side), target.port_preferring(@target_side))
  stretched(former, Guide { line: from.line() }, Guide { line: to.line() })
}

// Slides one segment sideways, and makes it hand-placed.
internal fn Shape.with_segment_at(
  self,
  segment: Size,
  at: Coordinate,
  obstacles: [Rect],
  margin: Margin,
) -> Shape {
  require segment < @runs.size
  claim result.source == @source and result.target == @target
  claim result.is_slid_from(self, segment, at)
  claim identical(result, self) or result.obeys_loop_rule()

  held = @runs[segment].segment
  wanted = Line { axis: held.axis(), at }
  rest = if wanted == held.line() {
    at
  } else {
    resting_position(wanted, held.span(), @source.box, @target.box, margin)
  }

  if rest == held.line().at { return self }
  @with_segment_on(segment, Line { ..wanted, at: rest }, obstacles, margin)
}

fn Shape.with_segment_on(
  self,
  segment: Size,
  line: Line,
  obstacles: [Rect],
  margin: Margin,
) -> Shape {
  require segment < @runs.size
  claim never panics except [too_large]
  claim result.source == @source and result.target == @target
  claim result.keeps_placed_with(self, segment, line) and result.obeys_loop_rule()

  var guides = @guides()
  guides[segment] = Guide { line, placed: Extent.of(@runs[segment].segment) }
  prove guides.map(guide => guide.line) == @lines().with_item_at(segment, line)
  var rerouter = Rerouter(obstacles, margin)
  slide = Slide(guides, segment, line, place: @runs[segment].segment.span())
  routed(@source, @target, slide.wanted, edit rerouter).without_needless_mark(slide, edit rerouter)
}

fn Shape.has_forbidden_loop(self) -> Bool {
  can_avoid_loops(@source, @target)
    and @runs.count(run => run.is_hand_placed) <= 1
    and loop_count(@runs) > 0
}

fn Shape.has_ends_on_one_point(self) -> Bool {
  share_a_box(@source, @target) and @path.points[0] == @path.last()
}

// Returns where a segment goes for a pointer at `at`. Lining up wins over the grid.
internal fn Shape.snapped(
  self,
  segment: Size,
  at: Coordinate,
  reach: Length,
  grid: Spacing,
) -> Coordinate {
  require segment < @runs.size
  claim @snaps_to(segment, at, reach, grid, result)

  // Dragging back restores a segment, even one that's off the grid.
  if at == @runs[segment].line().at { return at }
  on_grid = nearest_grid_line(at, grid)
  @lined_up(segment, at, reach) else @lined_up(segment, on_grid, reach) else on_grid
}

// Returns the nearest position within reach that would dissolve some of a segment's bends.
fn Shape.lined_up(self, segment: Size, at: Coordinate, reach: Length) -> Coordinate? {
  require segment < @runs.size
  claim match result {
    some(position) => @lines_up_nearest(segment, at, reach, position)
    none => not @lines_up_near(segment, at, reach)
  }

  own = @runs[segment].line()
  var lines = [segment - 2, segment + 2].filter_map(i => @runs.get(i)?.line())
  if segment <= 1 { lines.append(port_lines(@source)) }
  if segment >= @runs.size - 2 { lines.append(port_lines(@target)) }
  prove every position: Coordinate {
    lines.has(Line { ..own, at: position }) == @lines_up(segment, position)
  }

  lines.retain(line => line.axis == own.axis and (line.at - at).abs() <= reach)
  lines.min_by(line => (line.at - at).abs())?.at
}

fn port_lines(end: End) -> List<Line> {
  claim every line: Line { result.has(line) == has_port_on(end, line) }

  end.ports().map(port => port.line())
}

// Returns none if a box or a segment would be out of range.
internal fn Shape.shifted(self, dx: Coordinate, dy: Coordinate) -> Shape? {
  claim if result is some(shape) { shape.is_shifted_from(self, dx, dy) }

  var runs = List<Run>()
  for done, run in @runs {
    invariant runs.size == done and every i, moved in runs { is_shifted(moved, @runs[i], dx, dy) }

    Segment { from, to } = run.segment
    runs.push(Run {
      ..run,
      segment: Segment { from: try from.shifted(dx, dy), to: try to.shifted(dx, dy) },
    })
  }

  (source, target) = (try @source.shifted(dx, dy), try @target.shifted(dx, dy))
  prove every side: Side {
    (not source.allows(side)
        or is_buried(source.port(side), target.box) == is_buried(@source.port(side), @target.box))
      and (not target.allows(side)
        or is_buried(target.port(side), source.box) == is_buried(@target.port(side), @source.box))
  }

  Shape.from_runs(runs, source, target)
}

fn Shape.guides(self) -> List<Guide> { @runs.map(Guide.of) }

fn routed(source: End, target: End, guides: [Guide], edit rerouter: Rerouter) -> Shape {
  claim never panics except [too_large]
  claim result.source == source and result.target == target
  claim every guide in guides {
    if guide.is_hand_placed() { has_placed(result.runs, guide.line) }
  }

  claim result.obeys_loop_rule()

  Shape.from_runs(rerouter.route(source, target, guides, asked: guides), source, target)
}

internal fn Shape.from_runs(take runs: List<Run>, source: End, target: End) -> Shape {
  proved require joins(runs, source, target) and stays_out(runs, source, target)
  claim result.source == source and result.target == target and result.runs == runs

  (first, last) = (runs[0].segment, runs[runs.size - 1].segment)
  path = Path(List.filled_by(runs.size + 1, i => if i == 0 {
    first.from
  } else {
    runs[i - 1].segment.to
  }))

  (source_side, target_side) = (first.heading(), last.heading().opposite())
  Shape { source, target, source_side, target_side, path, runs }
}
