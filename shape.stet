// A connector at one moment: its ends and its path. Each edit makes a new shape from an old one.

import ./ends { End, Port, is_attached }
import ./geometry { Line, Side }
import ./path { Path }
import ./router { Route }
import ./terrain { Margin }

internal type Shape {
  pub readonly source: End,
  pub readonly target: End,
  pub readonly source_side: Side,
  pub readonly target_side: Side,
  pub readonly path: Path,
} where path.points.size >= 2
  claim is_attached(@source, Port { point: @path.points[0], side: @source_side })
  claim is_attached(@target, Port { point: @path.last(), side: @target_side })

internal fn Shape.new(source: End, target: End, margin: Margin) -> Shape {
  claim result.source == source and result.target == target

  routed(source, target, [], margin)
}

// Reroutes for ends that have moved.
internal fn Shape.with_ends(self, source: End, target: End, margin: Margin) -> Shape {
  claim result.source == source and result.target == target

  if source == @source and target == @target { return self }
  lines = @path.lines()
  var stretched: List<Line> = [source.port(@source_side).line()]
  for i in 1..lines.size - 1 { stretched.push(lines[i]) }
  stretched.push(target.port(@target_side).line())
  routed(source, target, stretched, margin)
}

fn routed(source: End, target: End, former: [Line], margin: Margin) -> Shape {
  claim result.source == source and result.target == target

  following(router.find(source, target, former, margin), source, target)
    else panic("the router only proposes routes that fit their ends")
}

// Returns none if the route uses a side that an end doesn't allow, or has a needless line.
fn following(route: Route, source: End, target: End) -> Shape? {
  claim if result is some(shape) { shape.source == source and shape.target == target }

  Route { source_side, target_side, .. } = route
  if not (source.allows(source_side) and target.allows(target_side)) { return none }
  path = Path.through(source.port(source_side).point, route.lines, target.port(target_side).point)
  if route.lines.is_empty() or path.lines() != route.lines { return none }
  Shape { source, target, source_side, target_side, path }
}
