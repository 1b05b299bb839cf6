// Finds some way round the obstacles whenever there is one, quickly and with no care for its looks.
//
// A route that hits nothing can always be pushed against the boxes, so this only follows their
// outlines, each as far as it's free. It takes each such stretch once, those with the fewest bends
// first, so its work only depends on how many boxes there are.

import ./ends { End, Port }
import ./geometry { Area, Coordinate, Line, Point, Rect, Span, everywhere }
import ./obstacles { count_hits }
import ./path { Path, Segment }
import ./route { Run, is_route, joins, passes_loop_check, obeys_loop_rule, runs_through_a_box }

// As much of a line as goes through no wall. A route may run along a wall's outline.
data Stretch { line: Line, span: Span }

fn Stretch.meets(self, other: Stretch) -> Bool {
  @line.area(@span).meets(other.line.area(other.span))
}

// Returns a route with nothing hand-placed that hits none of these obstacles. It only goes through
// the connector's own boxes if it `may_cross` them. It can miss a way round that needs a loop.
internal fn way_round(source: End, target: End, obstacles: [Rect], may_cross: Bool) -> List<Run>? {
  claim if result is some(runs) {
    joins(runs, source, target)
      and obeys_loop_rule(runs, source, target)
      and (may_cross or not runs_through_a_box(runs, source.box, target.box))
  }

  // Ends that are 1 apart have no stretch between them.
  (starts, goals) = (source.ports(), target.ports())
  pairs = starts.flat_map(start => goals.map(goal => (start, goal)))
  for (start, goal) in pairs {
    direct = [Run { segment: Segment { from: start.point, to: goal.point }, is_hand_placed: false }]
    if is_fit(direct, source, target, obstacles, may_cross) { return copy direct[..] }
  }

  var walls = obstacles.map(box => box.widened(1))
  if not may_cross { walls.extend([source.box.area(), target.box.area()]) }
  rims = [source.box.widened(1), target.box.widened(1)]
  straightest = try route_between(starts, goals, walls, rims)
  if is_fit(straightest, source, target, obstacles, may_cross) { return straightest }

  // The fewest bends can only make a loop or a spike on an end, so this walls off each pair in
  // turn.
  for (start, goal) in pairs {
    around = [start, goal].filter_map(port => around(port.point))
    runs = route_between([start], [goal], copy walls + around, rims) else continue
    if is_fit(runs, source, target, obstacles, may_cross) { return runs }
  }

  none
}

fn is_fit(runs: [Run], source: End, target: End, obstacles: [Rect], may_cross: Bool) -> Bool {
  is_route(runs, source, target)
    and passes_loop_check(runs, source, target)
    and (may_cross or not runs_through_a_box(runs, source.box, target.box))
    and count_hits(runs, obstacles) == 0
}

fn around(point: Point) -> Area? {
  (low, high) = (try point.shifted(-1, -1), try point.shifted(1, 1))
  Area { x: Span.between(low.x, high.x), y: Span.between(low.y, high.y) }
}

// It may also follow the `rims`, which aren't walls, and lead on from each end's first step.
fn route_between(starts: [Port], goals: [Port], walls: [Area], rims: [Area]) -> List<Run>? {
  ends = goals.filter_map(goal => (goal, try way_out(goal, walls)))
  edges = (walls + rims).flat_map(outline => outline.edges())
  var unseen = Set.of(edges.flat_map(((line, span)) => stretches_of(line, span, walls))).keys()

  // Each has where its route starts, and the lines that it runs along.
  var queue = Deque<(Stretch, Point, List<Line>)>()
  for start in starts {
    first = way_out(start, walls) else continue
    queue.push_back((first, start.point, [first.line]))
  }

  while queue.pop_front() is some((here, start, lines)) {
    decreases queue.size + unseen.size

    for (goal, last) in ends {
      if here.meets(last) {
        path = Path.through(start, copy lines + [last.line], goal.point)
        return path.segments().map(segment => Run { segment, is_hand_placed: false })
      }
    }

    var rest = List<Stretch>()
    for next in unseen {
      if next.line.axis != here.line.axis and next.meets(here) {
        queue.push_back((next, start, copy lines + [next.line]))
      } else {
        rest.push(next)
      }
    }

    unseen = rest
  }

  none
}

// The stretch that leads straight out from a port, from its first step on.
fn way_out(port: Port, walls: [Area]) -> Stretch? {
  first = try Coordinate.of(port.point.along(port.side.axis) + port.side.sign)
  free = try stretches_of(port.line(), Span { low: first, high: first }, walls).first()
  far_end = if port.side.sign > 0 { free.span.high } else { free.span.low }
  Stretch { ..free, span: Span.between(first, far_end) }
}

// The stretches of a line that meet this part of it.
fn stretches_of(line: Line, part: Span, walls: [Area]) -> List<Stretch> {
  crossed = walls.filter(wall => wall.is_crossed_by(line))
  var free = List<Span>(), from = everywhere.low
  for wall in crossed.map(wall => wall.along(line.axis)).sorted_by(span => span.low) {
    if wall.length() == 0 { continue }
    if from <= wall.low { free.push(Span { low: from, high: wall.low }) }
    from = max(from, wall.high)
  }

  free.push(Span { ..everywhere, low: from })
  free.filter(span => span.meets(part)).map(span => Stretch { line, span })
}
