// Finds another route when the cheapest one has a loop.
//
// Whether a step makes a loop depends on the whole route so far, so it isn't enough to keep the
// cheapest way to each slot. This search builds whole routes instead, a segment at a time, backward
// from the target. The trail says how cheaply each could be finished if loops didn't matter, so the
// most promising is always tried next (A*), and the first to reach the source is the best.

part of router

// With several pins, an anchored one or obstacles, the number of routes to rule out can grow
// without bound. So the search gives up after trying this many segments, which takes about as long
// as one frame of a drag.
const max_tries = 2000

// What a search may leave untried. With any of these, it gives up after `max_tries`.
type Limit =
  | tries
  // It also leaves out the routes that exceed this cost, which is the tangled route's.
  | tries_and_cost(Cost)
  // It also leaves out the routes that aren't within these bounds.
  | tries_and_bounds(Bounds)

fn Limit.rules_out(self, cost: Cost) -> Bool {
  match self {
    :tries => false
    :tries_and_cost(tangled) => cost.exceeds(tangled)
    :tries_and_bounds(bounds) => bounds.rule_out(cost)
  }
}

// A leg has extra lines around this many pins before its own, and after the next.
const pin_reach = 2

// The last few segments of a route.
type Tail {
  // Its first segment, which begins at the trail's step number `corner`.
  run: Run,
  corner: Size,
  // The index in `tried` of the rest of it.
  rest: Size?,
  loops: Size,
  // The cost of the whole route, if it comes to that corner by the cheapest way.
  cost: Cost,
  // All of its segments.
  runs: ProofOnly<List<Run>>,
}

// Of two that are as good, the one that's nearer the source goes first.
fn is_more_promising(a: Tail, b: Tail) -> Bool {
  (a.loops, a.cost, a.corner) < (b.loops, b.cost, b.corner)
}

type Untangling {
  terrain: read Terrain,
  legs: [Leg],
  settings: read Settings,
  trail: [Step],
  max_loops: Int,
  // With none, it tries every route.
  limit: Limit?,
  tried: List<Tail> = [],
  queue: Heap<Tail> = Heap(),
}

// Chooses and runs the search for a route to take instead of the cheapest, if that has loops. With
// at most one pin, it's the best that has none. With several, it has the fewest loops that it can
// without another bend.
fn Problem.route_with_fewer_loops(self, tangled: Found, edit budget: Budget) -> Found? fails Spent {
  proved require @terrain.has_room()
  claim if succeeds and result is some(found) { is_found(found.runs, @terrain, @legs) }
  claim if succeeds and @legs.size <= 2 { is_loop_free((result else tangled).runs) }

  loops = loops_to_avoid(tangled.runs, @legs)
  if loops == 0 { return none }
  settings = @settings_for_untangling(tangled, edit budget)
  wider = Problem { ..self, settings }
  if @legs.size > 2 {
    return wider.search_whole_routes(loops - 1, :tries_and_cost(tangled.cost), edit budget)
  }

  if not settings.knows_obstacles() and @legs.all(leg => leg.places_to_touch().is_empty()) {
    return wider.search_whole_routes(0, none, edit budget)
  }

  wider.loop_free_in_limited_tries(edit budget)
}

// Adds the extra lines that each leg needs to get round the route's own segments.
fn Problem.settings_for_untangling(self, tangled: Found, edit budget: Budget) -> Settings
    fails Spent {
  var settings = copy @settings
  settings.legs.grow_to(@legs.size, plain_leg)
  for i in 0..@legs.size {
    // Extra lines take time, and two pins that still meet have no segment between them to use one.
    if not ends_at_a_corner(@legs, i) or tangled.cost.lost_corners > 0 {
      edit own = settings.legs[i]
      extra = @lines_round_segments(i)
      if edit own.surroundings is some(around) { around.survey(extra, edit budget) }
      own.extra_lines += extra
    }
  }

  settings
}

// Runs this file's search, for the best route that has at most this many loops. It can only give up
// if it has a limit.
fn Problem.search_whole_routes(self, max_loops: Int, limit: Limit?, edit budget: Budget) -> Found?
    fails Spent {
  proved require limit is not none or (max_loops == 0 and @legs.size <= 2 and @terrain.has_room())
  claim if succeeds and result is some(found) { is_found(found.runs, @terrain, @legs) }
  claim if succeeds and result is some(found) and max_loops == 0 { is_loop_free(found.runs) }
  claim if succeeds and limit is none { result is not none }

  var trail = List<Step>()
  _ = explore_legs(@terrain, @legs, @settings, [], edit trail, edit budget)
  var search = Untangling {
    terrain: @terrain,
    legs: @legs,
    settings: @settings,
    trail,
    max_loops,
    limit,
  }

  // There's room around both boxes, so one pin never forces a loop.
  proof if limit is none { one_pin_leaves_hope(trail, @terrain, @legs) }
  search.first_whole_route(edit budget)
}

// The loops of a route that's too long to search aren't worth counting.
fn loops_to_avoid(runs: [Run], legs: [Leg]) -> Size {
  if legs.size > 2 and runs.size > max_tries { 0 } else { loop_count(runs) }
}

// A leg's grid has enough lines to get around the boxes, but not around other segments. So this
// adds one in the middle of each gap between its lines and the nearby pins, and two on each side.
fn Problem.lines_round_segments(self, leg: Size) -> List<Line> {
  require leg < @legs.size

  margin = @terrain.margin
  var usual = usual_lines(@legs, leg, @terrain)
  nearby = @legs[max(0, leg - pin_reach)..].first_items(2 * pin_reach + 2)
  lines = usual + nearby.filter_map(other => other.pin?.line)
  var found = List<Line>()
  for axis in Axis.all {
    stops = positions(lines, axis)
    for i in 1..stops.size {
      found.push(Line { axis, at: Span.between(stops[i - 1], stops[i]).middle() })
    }

    (low, high) = (stops[0], stops[stops.size - 1])
    for beyond in [low - 2 * margin, low - margin, high + margin, high + 2 * margin] {
      if Coordinate.of(beyond) is some(at) { found.push(Line { axis, at }) }
    }
  }

  if @settings.of_leg(leg).surroundings is some(around) { usual += around.ways.keys() }
  found.filter(line => not usual.has(line))
}

fn Untangling.first_whole_route(edit self, edit budget: Budget) -> Found? fails Spent {
  proved require @is_linked() and @tried.is_empty() and (@limit is not none or @max_loops == 0)
  claim if succeeds and result is some(found) {
    is_found(found.runs, (old self).terrain, (old self).legs)
  }

  claim if succeeds and result is some(found) and old @max_loops == 0 { is_loop_free(found.runs) }
  claim if succeeds
      and (old self).is_strict()
      and has_hopeful_goal(old @trail, old @terrain, old @legs) {
    result is not none
  }

  last = @legs.size - 1
  goals = @terrain.goals()
  for done, goal in goals {
    invariant every each in goals[..done] {
      if @is_strict() and has_hopeful_way(each, last, [], @trail, @terrain, @legs) { @has_hope() }
    }

    @start_from(goal)
  }

  while @queue.pop(is_more_promising) is some(tail) {
    decreases if @limit is none { @tails_to_come() } else { max_tries - @tried.size }
    invariant if @is_strict() and has_hopeful_goal(@trail, @terrain, @legs) { @has_hope() }
    invariant @limit is none or @tried.size <= max_tries
    invariant @continues(old self) and @is_linked()

    step = @trail[tail.corner]
    if step.previous is none { return Found { runs: @route_from(tail), cost: tail.cost } }
    if @limit is not none and @tried.size == max_tries { break }
    budget.spend(1, prices.whole_route_try(@trail.size))
    @extend(tail)
  }

  none
}

// Offers each segment that could end at this goal.
fn Untangling.start_from(edit self, goal: Port) {
  proved require @is_linked() and @terrain.has_goal(goal.point, goal.side)
  claim @continues(old self) and @is_linked() and identical(@tried, old @tried)
  claim if (old self).has_hope() { @has_hope() }
  claim if @is_strict() and has_hopeful_way(goal, @legs.size - 1, [], @trail, @terrain, @legs) {
    @has_hope()
  }

  last = @legs.size - 1
  ways = @ways_to(goal, last)
  for done, (corner, way) in ways {
    invariant @has_offered(ways[..done], [])

    var cost = copy way.cost
    cost.leave_pin(way, @legs[last], @settings)
    @offer(corner, way, none, cost)
  }
}

// Offers each segment that could come before this tail.
fn Untangling.extend(edit self, tail: Tail) {
  proved require @is_linked() and @has_tail(tail, @tried.size)
  proved require @trail[tail.corner].previous is not none
  claim @continues(old self) and @is_linked() and @tried.size == old @tried.size + 1
  claim if @max_loops == 0 {
    @tails_to_come() < (old self).tails_to_come() + @offspring(tail.runs.size)
  }

  claim if (old self).has_hope() { @has_hope() }
  claim if @is_strict() and is_hopeful_tail(tail, @trail, @terrain, @legs) { @has_hope() }

  proof if @max_loops == 0 { loop_free_is_finite(tail.runs) }
  proof if is_hopeful_tail(tail, @trail, @terrain, @legs) {
    hope_goes_on(tail, @trail, @terrain, @legs)
  }

  step = @trail[tail.corner]
  @tried.push(tail)
  entry = Port { point: step.point, side: step.heading.opposite() }
  ways = @ways_to(entry, if step.is_start { step.leg - 1 } else { step.leg })

  // The tail's cost assumed the cheapest of them.
  cheapest = ways.map(((_, way)) => way.cost).min() else return
  for done, (corner, way) in ways {
    invariant @tails_to_come() <= (old self).tails_to_come() + done * @offspring(tail.runs.size + 1)
    invariant @has_offered(ways[..done], segments_of(tail.runs))

    @offer(corner, way, @tried.size - 1, tail.cost.exchanged(cheapest, way.cost))
  }
}

// Returns each of a leg's steps that could turn and go straight in to `entry`: its index in the
// trail, and the step that would do so.
fn Untangling.ways_to(self, entry: Port, leg: Size) -> List<(Size, Step)> {
  proved require is_trail(@trail, @terrain, @legs) and leg < @legs.size
  claim result.size <= @trail.size
  claim every i in 0..@trail.size {
    if may_lead(i, entry, leg, @trail, @legs) { has_way_from(i, result) }
  }

  claim every (corner, way) in result { is_way(corner, way, entry, leg, @trail, @legs) }

  heading = entry.side.opposite()
  var ways = List<(Size, Step)>()
  first = @trail.partition_point(step => step.leg < leg)
  for i in first..@trail.partition_point(step => step.leg <= leg) {
    step = @trail[i]
    if entry.faces(step.point) and step.may_turn(heading, @legs[leg]) {
      ways.push(
        (i, step_to(@trail[..i + 1], heading, entry.point, @legs[leg], @settings, @terrain))
      )
    }
  }

  ways
}

fn Step.may_turn(self, heading: Side, leg: Leg) -> Bool {
  if @is_start { @may_go(heading, leg) } else { heading.axis != @heading.axis }
}

fn Untangling.offer(edit self, corner: Size, way: Step, rest: Size?, cost: Cost) {
  proved require @is_linked() and @may_offer(corner, way, rest)
  claim @continues(old self) and @is_linked() and identical(@tried, old @tried)
  claim @tails_to_come() <= (old self).tails_to_come() + @offspring(@runs_at(rest).size + 1)
  claim if (old self).has_hope() { @has_hope() }
  claim @has_offered([(corner, way)], segments_of(@runs_at(rest)))

  if @limit is some(limit) and limit.rules_out(cost) { return }
  segment = Segment { from: @trail[corner].point, to: way.point }
  if @terrain.crossing(segment.line(), segment.span()) > 0 { return }
  loops = if rest is some(i) { @loops_with(segment, @tried[i]) } else { 0 }
  if loops > @max_loops { return }
  run = Run { segment, is_hand_placed: is_placed(@trail[corner], way, @legs) }
  spec runs = [run] + @runs_at(rest)
  tail = Tail { run, corner, rest, loops, cost, runs: proof_only(runs) }

  // The new segment turns into the rest, so this is the end of a route too.
  prove is_chain(runs) and has_pins_after(runs, @legs, @trail[corner].made_in())
  prove @has_tail(tail, @tried.size)
  @queue.push(tail, is_more_promising)
}

// How many loops a tail would have with this segment in front of it.
fn Untangling.loops_with(self, segment: Segment, tail: Tail) -> Size {
  proved require @is_linked() and @has_tail(tail, @tried.size)
  claim result >= tail.loops
  claim result == tail.loops or any run in tail.runs[1..] { segment.meets(run.segment) }
  claim if result == 0 {
    every run in tail.runs[1..] { are_disjoint(segment, run.segment) }
  }

  var loops = tail.loops, later = tail.rest
  spec var passed = 1
  while later is some(i) {
    decreases if later is some(index) { index + 1 } else { 0 }
    invariant 1 <= passed <= tail.runs.size and tail.runs[passed..] == @runs_at(later)
    invariant if loops == 0 {
      every k in 1..passed { are_disjoint(segment, tail.runs[k].segment) }
    }

    spec passed += 1
    if segment.meets(@tried[i].run.segment) { loops = Size.of(loops + 1) else too_large() }
    later = @tried[i].rest
  }

  loops
}

fn Untangling.route_from(self, whole: Tail) -> List<Run> {
  proved require @is_linked() and @has_tail(whole, @tried.size)
  claim result == whole.runs

  var runs: List<Run> = [whole.run], later = whole.rest
  while later is some(i) {
    decreases if later is some(index) { index + 1 } else { 0 }
    invariant runs + @runs_at(later) == whole.runs

    runs.push(@tried[i].run)
    later = @tried[i].rest
  }

  runs
}
