// A connector at one moment: its ends and its path. Each edit makes a new shape from an old one.

import ./ends { End, Port, is_attached }
import ./geometry { Coordinate, Line, Side }
import ./guides { Guide, stretched }
import ./path { Path }
import ./router { Route, Run }
import ./terrain { Margin }

internal type Shape {
  pub readonly source: End,
  pub readonly target: End,
  pub readonly source_side: Side,
  pub readonly target_side: Side,
  pub readonly path: Path,
  // There's one for each of the path's segments.
  pub readonly runs: List<Run>,
} where path.points.size >= 2 and runs.size == path.points.size - 1
  claim is_attached(@source, Port { point: @path.points[0], side: @source_side })
  claim is_attached(@target, Port { point: @path.last(), side: @target_side })

internal fn Shape.new(source: End, target: End, margin: Margin) -> Shape {
  claim result.source == source and result.target == target

  routed(source, target, [], margin)
}

// Reroutes for ends that have moved.
internal fn Shape.with_ends(self, source: End, target: End, margin: Margin) -> Shape {
  claim result.source == source and result.target == target

  if source == @source and target == @target { return self }
  first = Guide { line: source.port(@source_side).line() }
  last = Guide { line: target.port(@target_side).line() }
  routed(source, target, stretched(@guides(), first, last), margin)
}

// Slides one segment sideways, and makes it hand-placed.
internal fn Shape.with_segment_at(self, segment: Size, at: Coordinate, margin: Margin) -> Shape {
  claim result.source == @source and result.target == @target

  held = @path.segments()[segment]
  if at == held.line().at { return self }
  var guides = @guides()
  guides[segment] = Guide { line: Line { axis: held.axis(), at }, placed: held.span() }
  routed(@source, @target, guides, margin)
}

fn Shape.guides(self) -> List<Guide> {
  segments = @path.segments()
  List.filled_by(segments.size, i => Guide {
    line: segments[i].line(),
    placed: if @runs[i].is_hand_placed { segments[i].span() } else { none },
  })
}

fn routed(source: End, target: End, guides: [Guide], margin: Margin) -> Shape {
  claim result.source == source and result.target == target

  following(router.find(source, target, guides, margin), source, target)
    else panic("the router only proposes routes that fit their ends")
}

// Returns none if the route uses a side that an end doesn't allow, or has a needless line.
fn following(route: Route, source: End, target: End) -> Shape? {
  claim if result is some(shape) { shape.source == source and shape.target == target }

  Route { source_side, target_side, runs } = route
  if not (source.allows(source_side) and target.allows(target_side)) { return none }
  lines = runs.map(run => run.line)
  path = Path.through(source.port(source_side).point, lines, target.port(target_side).point)
  if lines.is_empty() or path.lines() != lines { return none }
  Shape { source, target, source_side, target_side, path, runs }
}
