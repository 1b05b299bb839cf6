// Finds the best route between two ends, by Dijkstra's search on a small grid of lines.

import ./ends { End, Port }
import ./geometry { Axis, Coordinate, Line, Point, Side, Span }
import ./terrain { Margin, Terrain }

// What's wrong with a route. The fields are compared in this order, so that no amount of a later
// one makes up for an earlier one.
type Cost {
  crossing: Int = 0,
  crowding: Int = 0,
  bends: Int = 0,
  length: Int = 0,
  // The number of segments that aren't where one was before.
  moved: Int = 0,
  // The length that isn't in the middle of the gap between the boxes.
  off_center: Int = 0,
}

Cost is Ordered

// The ports that a route uses, and the line of each of its segments.
internal data Route { source_side: Side, target_side: Side, lines: List<Line> }

// The tip of a partial route. `previous` is the place in Search.steps of the step before it.
type Step { point: Point, heading: Side, cost: Cost, previous: Size? }

fn Step.line(self) -> Line { @point.line(@heading.axis) }

fn is_cheaper(a: Step, b: Step) -> Bool { a.cost < b.cost }

type Grid { xs: List<Coordinate>, ys: List<Coordinate> }

fn Grid.new(lines: [Line]) -> Grid {
  Grid { xs: positions(lines, :vertical), ys: positions(lines, :horizontal) }
}

fn positions(lines: [Line], axis: Axis) -> List<Coordinate> {
  var found = lines.filter(line => line.axis == axis).map(line => line.at).sorted()
  found.dedup()
  found
}

// Returns the next place ahead where two of the grid's lines cross.
fn Grid.next(self, point: Point, heading: Side) -> Point? {
  stops = if heading.axis == :horizontal { @xs[..] } else { @ys[..] }
  here = point.along(heading.axis)
  at = if heading.sign > 0 {
    stops.first_where(at => at > here)
  } else {
    stops.last_where(at => at < here)
  }

  point.onto(Line { axis: heading.axis.other(), at: try at })
}

// Numbers each crossing of the grid, and each way of arriving there, from 0 up to `slot_count`.
fn Grid.slot(self, point: Point, heading: Side) -> Size {
  column = @xs.partition_point(x => x < point.x)
  row = @ys.partition_point(y => y < point.y)
  (row * @xs.size + column) * 4 + Int(heading)
}

fn Grid.slot_count(self) -> Size { @xs.size * @ys.size * 4 }

type Search {
  terrain: Terrain,
  goals: List<Port>,
  former: List<Line>,
  grid: Grid,
  // The cheapest way that's been found to each of the grid's slots.
  cheapest: List<Cost?>,
  queue: Heap<Step> = Heap(),
  steps: List<Step> = [],
  // The last step of the best whole route so far.
  best: Step? = none,
}

// Among routes that are equally tidy, it prefers the one that keeps most of the former lines.
internal fn find(source: End, target: End, former: [Line], margin: Margin) -> Route {
  terrain = Terrain(source, target, margin)
  grid = Grid(terrain.lines + former)
  cheapest = List<Cost?>.filled(grid.slot_count(), none)
  var search = Search { terrain, goals: target.ports(), former, grid, cheapest }
  for port in source.ports() {
    start = Step { point: port.point, heading: port.side, cost: Cost {}, previous: none }
    search.steps.push(start)
    search.go_on(search.steps.size - 1, port.side)
  }

  search.explore()
  search.best_route()
}

fn Search.explore(edit self) {
  while @queue.pop(is_cheaper) is some(step) {
    if @best is some(best) and best.cost <= step.cost { return }
    if @cheapest[@grid.slot(step.point, step.heading)] != step.cost { continue }
    @steps.push(step)
    for heading in Side.all {
      if heading != step.heading.opposite() { @go_on(@steps.size - 1, heading) }
    }
  }
}

// Extends a partial route to the next crossing, and to a port if there's one straight ahead.
fn Search.go_on(edit self, from: Size, heading: Side) {
  point = @steps[from].point
  for goal in @goals {
    if not goal.is_entered_from(point, heading) { continue }
    step = @step_to(from, heading, goal.point)
    if not (@best is some(best) and best.cost <= step.cost) { @best = step }
  }

  step = @step_to(from, heading, @grid.next(point, heading) else return)
  edit cheapest = @cheapest[@grid.slot(step.point, heading)]
  if cheapest is some(cost) and cost <= step.cost { return }
  cheapest = step.cost
  @queue.push(step, is_cheaper)
}

fn Search.step_to(self, from: Size, heading: Side, point: Point) -> Step {
  last = @steps[from]
  line = point.line(heading.axis)
  span = Span.between(last.point.along(line.axis), point.along(line.axis))
  var cost = last.cost
  cost.crossing += @terrain.crossing(line, span)
  cost.crowding += @terrain.crowding(line, span)
  if heading != last.heading { cost.bends += 1 }
  cost.length += span.length()
  is_new_segment = heading != last.heading or last.previous is none
  if is_new_segment and not @former.has(line) { cost.moved += 1 }
  if not @terrain.middles.has(line) { cost.off_center += span.length() }
  Step { point, heading, cost, previous: from }
}

fn Search.best_route(self) -> Route {
  last = @best else panic("there's always a route, since crossing a box only costs more")
  var step = last, lines: List<Line> = [last.line()]
  while step.previous is some(previous) {
    step = @steps[previous]
    lines.push(step.line())
  }

  lines.dedup()
  Route { source_side: step.heading, target_side: last.heading.opposite(), lines: lines.reversed() }
}
