// Finds the cheapest route, by Dijkstra's search on a small grid of lines. It can't see loops.
//
// Each leg has a grid of its own, and hands on every way of reaching the next pin. So the route is
// the cheapest as a whole, and the work only grows in step with the number of pins.

part of router

// The tip of a partial route. `previous` is the index in the trail of the step before it, and is
// none at the source's port. A step that reaches the next pin is copied, as the next leg's start.
//
// A step only just fits in 128 bytes. A larger one is copied in a slower way, which adds about a
// quarter to every search's instructions, so time bench/main.stet before adding to it or to Cost.
type Step {
  point: Point,
  heading: Side,
  leg: u32 = 0,
  is_start: Bool = false,
  is_on_pin: Bool = false,
  cost: Cost = Cost {},
  previous: Size? = none,
}

fn Step.line(self) -> Line { @point.line(@heading.axis) }

// A route never doubles back, and it begins a leg by leaving its port or turning onto its pin.
fn Step.may_go(self, heading: Side, leg: Leg) -> Bool {
  if not @is_start { return heading != @heading.opposite() }
  if leg.pin is some(pin) and @previous is not none {
    heading.axis == pin.line.axis
  } else {
    heading == @heading
  }
}

fn is_cheaper(a: Step, b: Step) -> Bool { a.cost < b.cost }

// The search for one leg.
type Search {
  terrain: read Terrain,
  legs: [Leg],
  settings: read Settings,
  number: Size,
  // Only the last leg has any.
  goals: [Port],
  grid: Grid,
  // The cheapest way that's been found to each of the grid's slots.
  cheapest: List<Cost?>,
  // Whether that way is in the trail yet. Costs only grow along a route, so none can beat it then.
  is_settled: List<Bool>,
  queue: Heap<Step> = Heap(),
  // The last step of the best whole route so far.
  best: Step? = none,
}

fn Search.new(
  terrain: Terrain,
  legs: [Leg],
  settings: Settings,
  number: Size,
  goals: [Port],
  edit budget: Budget,
) -> Search fails Spent {
  proved require are_legs(legs) and number < legs.size
  claim if succeeds {
    identical(result.terrain, terrain)
      and identical(result.legs, legs)
      and result.number == number
      and result.goals == goals
      and result.best is none
  }

  claim if succeeds {
    result.queue.is_empty()
      and not result.is_settled.has(true)
      and result.has_its_lines()
      and result.is_settled.size == result.cheapest.size
      and result.cheapest.size == result.grid.xs.size * result.grid.ys.size * 4
      and every cheapest in result.cheapest { cheapest is none }
  }

  own = settings.of_leg(number)
  grid =
    Grid(usual_lines(legs, number, terrain) + own.extra_lines, own.surroundings?.ways else Map())
  budget.spend(grid.slot_count(), prices.slot)
  Search {
    terrain,
    legs,
    settings,
    number,
    goals,
    grid,
    cheapest: List.filled(grid.slot_count(), none),
    is_settled: List.filled(grid.slot_count(), false),
  }
}

fn Search.step_price(self) -> Work {
  most_on_a_track = @settings.of_leg(@number).surroundings?.most_on_a_track else 0
  prices.step(@grid.xs.size, @grid.ys.size, most_on_a_track, is_wary: @settings.wariness != :blind)
}

// The lines of a leg's grid, apart from those for going round obstacles or avoiding loops.
fn usual_lines(legs: [Leg], number: Size, terrain: Terrain) -> List<Line> {
  require number < legs.size

  var lines = terrain.lines + legs[number].lines + legs[number].lines_across_places()
  if legs.get(number + 1) is some(next) and next.pin is some(pin) {
    lines.push(pin.line)
    lines += next.lines_across_places()
  }

  lines
}

// Returns the best route if loops didn't matter.
fn Problem.cheapest_route(self, edit budget: Budget) -> Found fails Spent {
  claim if succeeds { is_found(result.runs, @terrain, @legs) }

  var trail = List<Step>()
  last =
    explore_legs(@terrain, @legs, @settings, @terrain.goals(), edit trail, edit budget) else never
  Found { runs: route_to(last, trail, @terrain, @legs), cost: last.cost }
}

// Fills the trail, a leg at a time, and returns the last step of the best route to any goal.
// With no goals, the trail gets every slot of every leg.
fn explore_legs(
  terrain: Terrain,
  legs: [Leg],
  settings: Settings,
  goals: [Port],
  edit trail: List<Step>,
  edit budget: Budget,
) -> Step? fails Spent {
  proved require are_legs(legs) and trail.is_empty()
  proved require every goal in goals { terrain.has_goal(goal.point, goal.side) }
  claim if succeeds { is_trail(trail, terrain, legs) }
  claim if succeeds and result is some(last) { is_last(last, trail, terrain, legs) }
  claim if succeeds and has_every_goal(goals, terrain) {
    result is some(last) and last.is_good(terrain)
  }

  claim if succeeds and goals.is_empty() { is_complete(trail, terrain, legs) }

  var starts = terrain.source.ports()
    .map(port => Step { point: port.point, heading: port.side, is_start: true })
  prove has_way_on(starts, legs[0], terrain) by { each_end_has_an_exit(terrain) }
  for i in 0..legs.size - 1 {
    invariant is_trail(trail, terrain, legs) and are_starts(starts, i, trail, terrain, legs)
    invariant has_way_on(starts, legs[i], terrain) and every step in trail { step.leg < i }
    invariant is_complete_before(i, trail, starts, terrain, legs)

    first = trail.size
    spec former = trail
    var search = Search(terrain, legs, settings, i, [], edit budget)
    search.explore(starts, edit trail, edit budget)
    proof reaches_the_pin(search, trail, starts, legs[i + 1].lines[0])
    next = search.arrivals(trail, first)
    proof completes_a_leg(search, trail, former, starts, next)
    starts = next
  }

  spec former = trail
  var search = Search(terrain, legs, settings, legs.size - 1, goals, edit budget)
  search.explore(starts, edit trail, edit budget)
  proof if has_every_goal(goals, terrain) and not search.has_good_route() {
    reaches_the_target(search, trail, starts)
  }

  proof if goals.is_empty() { completes_a_leg(search, trail, former, starts, []) }
  search.best
}

// Returns the next leg's starts. This leg's steps begin at `first`.
fn Search.arrivals(self, trail: [Step], first: Size) -> List<Step> {
  proved require @number + 1 < @legs.size and is_trail(trail, @terrain, @legs)
  proved require first <= trail.size and every i in first..trail.size { trail[i].leg == @number }
  proved require any i in first..trail.size {
    is_gate(trail[i], @legs[@number + 1].lines[0], @terrain)
  }

  claim are_starts(result, @number + 1, trail, @terrain, @legs)
  claim has_way_on(result, @legs[@number + 1], @terrain)
  claim has_arrivals(trail[first..], result, @legs)

  pin = @legs[@number + 1].lines[0]
  var starts = List<Step>()
  for i in first..trail.size {
    invariant every done in first..i {
      if trail[done].can_join(pin) { has_start_after(starts, trail[done]) }
    }

    start = arrival(trail[i], @legs[@number], @settings, pin) else continue
    starts.push(start)
  }

  starts
}

// A route turns onto the next pin, unless that lines up with its port. From the start of any leg
// but the first, it would skip that leg's own pin.
fn Step.can_join(self, pin: Line) -> Bool {
  is_ready = if @is_start { @leg == 0 and @line() == pin } else { @heading.axis != pin.axis }
  is_ready and @point.line(pin.axis) == pin
}

// Returns a start for the next leg, if a route can go on along its pin after this step.
fn arrival(step: Step, leg: Leg, settings: Settings, pin: Line) -> Step? {
  if not step.can_join(pin) { return none }
  var start = Step { ..step, leg: step.leg.checked_add(1) else too_large(), is_start: true }
  start.cost.leave_pin(step, leg, settings)
  if leg.has_corner_with(pin) and not step.is_on_pin {
    start.cost.lost_corners = counted(start.cost.lost_corners)
  }

  start
}

// Adds the cheapest way to each slot to the trail, until none could beat the best whole route.
fn Search.explore(edit self, starts: [Step], edit trail: List<Step>, edit budget: Budget)
    fails Spent {
  proved require @is_under_way(trail) and not @is_settled.has(true)
  proved require are_starts(starts, @number, trail, @terrain, @legs)
  claim if succeeds {
    @continues(old self) and @is_linked_to(trail) and @has_extended(trail, old trail)
  }

  claim if succeeds {
    every start in starts { trail.has(start) }
  }

  claim if succeeds { @has_good_route() or @is_exhausted(trail) }

  price = @step_price()
  for start in starts {
    budget.spend(1, price)
    proof pushing_keeps_order(self, trail, start)
    trail.push(start)
    @visit(trail)
  }

  while not @queue.is_empty() {
    decreases (@is_settled.count(is_settled => not is_settled), @queue.size)

    // Every way on from the trail has been found, and a slot is only settled by a step that crosses
    // a box once there are no others left.
    invariant @is_under_way(trail) and (not @has_good_in_queue() or @has_settled_only_good(trail))

    if @best is some(best) and @queue.peek() is some(next) and best.cost <= next.cost { return }
    budget.spend(1, price)
    if @settle_next(edit trail) { @visit(trail) }
  }
}

// Moves the cheapest step from the queue to the trail. Returns false if its slot has one already.
fn Search.settle_next(edit self, edit trail: List<Step>) -> Bool {
  proved require @is_under_way(trail) and not @queue.is_empty()
  proved require not @has_good_in_queue() or @has_settled_only_good(trail)
  claim @continues(old self) and @has_extended(trail, old trail)
  claim if result { @is_ready_to_visit(trail) } else { @is_under_way(trail) }
  claim if (old self).has_good_in_queue() {
    @has_settled_only_good(trail)
  } else {
    not @has_good_in_queue() and (not result or not trail[trail.size - 1].is_good(@terrain))
  }

  claim @queue.size < old @queue.size
  claim @is_settled.count(is_settled => not is_settled)
    == (old @is_settled).count(is_settled => not is_settled) - (if result { 1 } else { 0 })

  step = @queue.pop(is_cheaper) else never
  prove step.is_good(@terrain) == (old self).has_good_in_queue()
  prove every each in (old @queue).items() { each == step or @queue.items().has(each) }
  slot = @grid.slot(step.point, step.heading)
  if @is_settled[slot] {
    prove @has_all_of(trail, old self, trail)
    return false
  }

  @is_settled[slot] = true
  trail.push(step)
  prove @has_all_of(trail, old self, old trail)
  true
}

// Tries each way on from the trail's last step. Inlining it saves about 4% of a search's time.
inline fn Search.visit(edit self, trail: [Step]) {
  proved require @is_ready_to_visit(trail)
  claim @continues(old self) and @is_under_way(trail) and @is_settled == old @is_settled
  claim if @has_good_in_queue() {
    (old self).has_good_in_queue() or trail[trail.size - 1].is_good(@terrain)
  }

  step = trail[trail.size - 1]
  for done, heading in Side.all {
    invariant @has_all_of(trail, old self, trail)
    invariant every side in Side.all[..done] {
      if @is_open(step, side) { @has_gone_on(trail, step.point, side) }
    }

    if step.may_go(heading, @legs[@number]) {
      @go_to_goal(trail, heading)
      @go_on(trail, heading)
      if step.is_start { @go_to_places(trail, heading) }
    }
  }
}

// Extends the trail's last step to a port, if there's one straight ahead.
fn Search.go_to_goal(edit self, trail: [Step], heading: Side) {
  proved require @is_linked_to(trail) and @may_go(trail, heading)
  claim identical(self, Search { ..old self, best: @best }) and @is_linked_to(trail)
  claim @has_good_route() or not (old self).has_good_route()
  claim every goal in @goals {
    if trail[trail.size - 1].is_good(@terrain)
        and @leads_to(goal, trail[trail.size - 1].point, heading) {
      @has_good_route()
    }
  }

  for goal in @goals {
    if heading != goal.side.opposite() or not goal.faces(trail[trail.size - 1].point) { continue }
    var step = step_to(trail, heading, goal.point, @legs[@number], @settings, @terrain)
    step.cost.leave_pin(step, @legs[@number], @settings)
    if not (@best is some(best) and best.cost <= step.cost) { @best = step }
  }
}

// Extends the trail's last step to the next crossing.
fn Search.go_on(edit self, trail: [Step], heading: Side) {
  proved require @is_linked_to(trail) and @is_in_order(trail) and @may_go(trail, heading)
  spec last = trail[trail.size - 1]
  claim @has_only_queued(old self, trail)
  claim if last.is_good(@terrain)
      and @grid.next(last.point, heading) is some(next)
      and @terrain.is_clear(Segment { from: last.point, to: next }) {
    @has_found(trail, next, heading)
  }

  next = @grid.next(trail[trail.size - 1].point, heading) else return
  prove @grid.stops(heading.axis.other()).has(last.point.along(heading.axis.other()))
  @go_to(trail, heading, next)
}

// It's a leg's first step that has to touch an anchored pin's places, so it may go straight to
// each that's ahead. That way no later step has to know whether the route has been there.
fn Search.go_to_places(edit self, trail: [Step], heading: Side) {
  proved require @is_linked_to(trail) and @is_in_order(trail) and @may_go(trail, heading)
  claim @has_only_queued(old self, trail)

  from = trail[trail.size - 1].point
  for place in copy @legs[@number].places_to_touch() {
    at = if heading.sign > 0 { place.low } else { place.high }
    point = from.onto(Line { axis: heading.axis.other(), at })
    if Port { point: from, side: heading }.faces(point) and @grid.has_point(point) {
      @go_to(trail, heading, point)
    }
  }
}

// Queues a step from the trail's last to this crossing, unless there's a way there that's as cheap.
fn Search.go_to(edit self, trail: [Step], heading: Side, next: Point) {
  proved require @is_linked_to(trail) and @is_in_order(trail) and @may_go(trail, heading)
  spec last = trail[trail.size - 1]
  proved require Port { point: last.point, side: heading }.faces(next) and @grid.has_point(next)
  claim @has_only_queued(old self, trail)
  claim if last.is_good(@terrain) and @terrain.is_clear(Segment { from: last.point, to: next }) {
    @has_found(trail, next, heading)
  }

  slot = @grid.slot(next, heading)

  // A step never lowers the cost, so this saves working it out.
  if @cheapest[slot] is some(cost) and cost <= trail[trail.size - 1].cost { return }
  step = step_to(trail, heading, next, @legs[@number], @settings, @terrain)
  if @cheapest[slot] is some(cost) and cost <= step.cost { return }
  @cheapest[slot] = step.cost
  @queue.push(step, is_cheaper)
  prove @queue.items().has(step) and every each in (old @queue).items() { @queue.items().has(each) }
  prove @has_all_of(trail, old self, trail)
}

// Whether the segment from one step to the next is hand-placed. One that only comes back to the
// pin's line isn't, unless it does so to keep a hand-placed bend.
fn is_placed(last: Step, step: Step, legs: [Leg]) -> Bool {
  step.is_on_pin and (last.is_start or ends_at_a_corner(legs, last.leg))
}

// The terrain is only for the claims.
fn route_to(last: Step, trail: [Step], terrain: Terrain, legs: [Leg]) -> List<Run> {
  proved require is_trail(trail, terrain, legs) and is_last(last, trail, terrain, legs)
  claim joins(result, terrain.source, terrain.target) and has_pins_after(result, legs, 0)
  claim terrain.is_goal_of(result[result.size - 1].segment)
  claim if last.is_good(terrain) { stays_out(result, terrain.source, terrain.target) }

  var step = last, runs = Deque<Run>()
  while step.previous is some(previous) {
    decreases if step.previous is some(index) { index + 1 } else { 0 }
    invariant is_linked(step, trail, trail.size, terrain, legs)
    invariant if last.is_good(terrain) {
      step.is_good(terrain) and every run in runs.items() { terrain.is_clear(run.segment) }
    }

    invariant if runs.is_empty() {
      step == last
    } else {
      is_tail(runs.items(), step, terrain, legs)
        and step.may_go(runs[0].segment.heading(), legs[step.leg])
        and has_pins_after(runs.items()[1..], legs, step.leg)
        and (not step.is_start or step.leg == 0 or runs[0].is_hand_placed)
    }

    var run = Run {
      segment: Segment { from: trail[previous].point, to: step.point },
      is_hand_placed: is_placed(trail[previous], step, legs),
    }

    if runs.first() is some(later) and later.segment.heading() == step.heading {
      run.segment.to = later.segment.to
      run.is_hand_placed = run.is_hand_placed or later.is_hand_placed
      runs.pop_front()
    }

    prove has_pins_after(runs.items(), legs, trail[previous].leg)
    proof gains_a_pin(run, runs.items(), legs, trail[previous])
    runs.push_front(run)
    step = trail[previous]
  }

  runs.into_list()
}
