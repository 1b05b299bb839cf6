// Finds another route when the best one has a loop.
//
// Whether a step makes a loop depends on the whole route so far, so it isn't enough to keep the
// cheapest way to each slot. This search builds whole routes instead, a segment at a time, backward
// from the target. The trail says how cheaply each could be finished if loops didn't matter, so the
// most promising is always tried next (A*), and the first to reach the source is the best.

part of router

// With several pins, the number of routes to rule out can grow without bound. So the search gives
// up after trying this many segments, which takes about as long as one frame of a drag.
const max_tries = 2000

// The last few segments of a route.
type Tail {
  // Its first segment, which begins at the trail's step number `corner`.
  segment: Segment,
  is_on_pin: Bool,
  corner: Size,
  // The place in `tried` of the rest of it.
  rest: Size?,
  loops: Int,
  // The cost of the whole route, if it comes to that corner by the cheapest way.
  cost: Cost,
}

// Of two that are as good, the one that's nearer the source goes first.
fn is_more_promising(a: Tail, b: Tail) -> Bool {
  (a.loops, a.cost, a.corner) < (b.loops, b.cost, b.corner)
}

type Untangling {
  terrain: read Terrain,
  legs: [Leg],
  trail: [Step],
  max_loops: Int,
  // With several pins, this is the tangled route's cost, whose bends mustn't be exceeded.
  limit: Cost?,
  tried: List<Tail> = [],
  queue: Heap<Tail> = Heap(),
}

// Returns a route to take instead of the best one, if that has loops. With at most one pin, it's
// the best that has none. With several, it has the fewest loops that it can without another bend.
fn untangled(
  best: Route,
  cost: Cost,
  terrain: Terrain,
  all_legs: [Leg],
  source: End,
  target: End,
) -> Route? {
  has_several_pins = all_legs.size > 2
  if has_several_pins and best.runs.size > max_tries { return none }
  loops = best.path(source, target).loop_count()
  if loops == 0 { return none }

  var trail = List<Step>()
  _ = explore_legs(terrain, all_legs, source, [], edit trail)
  (max_loops, limit) = if has_several_pins { (loops - 1, some(cost)) } else { (0, none) }
  var search = Untangling { terrain, legs: all_legs, trail, max_loops, limit }
  last = all_legs.size - 1
  for goal in target.ports() {
    for (corner, way) in search.ways_to(goal, last) {
      lost_length = way.cost.lost_length + left_over(way, all_legs[last])
      search.offer(corner, way, none, Cost { ..way.cost, lost_length })
    }
  }

  while search.queue.pop(is_more_promising) is some(tail) {
    corner = trail[tail.corner]
    previous = corner.previous else return search.route_from(tail)
    if has_several_pins and search.tried.size == max_tries { break }
    search.extend(
      tail,
      Port { point: corner.point, side: corner.heading.opposite() },
      trail[previous].leg,
    )
  }

  if has_several_pins {
    none
  } else {
    panic("there's room around both boxes, so one pin never forces a loop")
  }
}

// Offers the tail with each segment that could come before it, which is in this leg.
fn Untangling.extend(edit self, tail: Tail, entry: Port, leg: Size) {
  @tried.push(tail)
  ways = @ways_to(entry, leg)
  cheapest = ways.map(((_, way)) => way.cost).min() else panic("the trail came here by some way")
  for (corner, way) in ways {
    @offer(corner, way, @tried.size - 1, tail.cost.exchanged(cheapest, way.cost))
  }
}

// Returns each of a leg's steps that could turn and go straight in to `entry`: its place in the
// trail, and the step that would do so.
fn Untangling.ways_to(self, entry: Port, leg: Size) -> List<(Size, Step)> {
  heading = entry.side.opposite()
  first = @trail.partition_point(step => step.leg < leg)
  var ways = List<(Size, Step)>()
  for i in first..@trail.partition_point(step => step.leg <= leg) {
    step = @trail[i]
    if not entry.faces(step.point) { continue }
    may_turn = if step.previous is some(previous) and previous >= first {
      heading.axis != step.heading.axis
    } else {
      may_start(step, heading, @legs[leg])
    }

    if may_turn {
      ways.push((i, step_to(@trail[..i + 1], heading, entry.point, @legs[leg], @terrain)))
    }
  }

  ways
}

fn Untangling.offer(edit self, corner: Size, way: Step, rest: Size?, cost: Cost) {
  if @limit is some(limit) and cost.up_to_bends() > limit.up_to_bends() { return }
  segment = Segment { from: @trail[corner].point, to: way.point }
  loops = if rest is some(i) { @loops_with(segment, @tried[i]) } else { 0 }
  if loops > @max_loops { return }
  tail = Tail { segment, is_on_pin: way.is_on_pin, corner, rest, loops, cost }
  @queue.push(tail, is_more_promising)
}

// How many loops a tail would have with this segment in front of it.
fn Untangling.loops_with(self, segment: Segment, tail: Tail) -> Int {
  var loops = tail.loops, later = tail.rest
  while later is some(i) {
    if segment.meets(@tried[i].segment) { loops += 1 }
    later = @tried[i].rest
  }

  loops
}

fn Untangling.route_from(self, whole: Tail) -> Route {
  var tail = whole, runs = List<Run>()
  loop {
    runs.push(Run { line: tail.segment.line(), is_hand_placed: tail.is_on_pin })
    tail = @tried[tail.rest else break]
  }

  Route {
    source_side: whole.segment.heading(),
    target_side: tail.segment.heading().opposite(),
    runs,
  }
}
