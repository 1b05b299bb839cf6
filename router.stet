// Finds the best route between two ends, by Dijkstra's search on a small grid of lines.

part router/comparing
part router/detours
part router/one_box
part router/staying
part router/untangling
part router/wary
part proofs/hope
part proofs/reach
part proofs/tails
part proofs/tour
part proofs/trail

import ./budget { Budget, Spent, Work }
import ./ends { End, Port, can_keep_out, share_a_box }
import ./geometry { Area, Axis, Coordinate, Length, Line, Point, Rect, Side, Span, everywhere }
import ./guides {
  Extent, Guide, Leg, Pin, are_legs, begins_leg, distance_from_places, distances_from_places,
  ends_at_a_corner, has_pin, have_same_pins, legs, united,
}
import ./last_resort { way_round }
import ./obstacles { Obstacles, count_hits }
import ./path { Segment, are_disjoint, keeps_out }
import ./route {
  Run, can_avoid_loops, has_placed, has_two_ends, is_chain, is_loop_free, joins, keeps_loop_rule,
  loop_count, obeys_loop_rule, runs_through_a_box, stays_out,
}
import ./surroundings { Allowance, Surroundings, Toll, takes_toll }
import ./terrain {
  Margin, Terrain, each_end_has_an_exit, ends_can_keep_out, longest_course, low_side,
  one_pin_has_a_course, rim_has_an_exit, ring_is_free,
}
import ./totals { Count, counted, plus, too_large }

// What's wrong with a route. The fields are compared in this order, so that no amount of a later
// one makes up for an earlier one.
type Cost {
  crossing: Int = 0,
  toll: Toll = Toll {},
  crowding: Int = 0,
  // The number of bends between two hand-placed segments that the route leaves out.
  lost_corners: Count = 0,
  bends: Count = 0,
  // The number of segments on lanes or spare lines, which may run close to other segments or a box.
  lanes: Count = 0,
  // How much of the hand-placed segments is cut off. Without this, the shortest route would shrink
  // them to spikes.
  lost_length: Int = 0,
  // How far along their lines they are from their places, where someone may be holding one.
  from_place: Int = 0,
  length: Int = 0,
  // The number of segments that aren't where one was before.
  moved: Count = 0,
  // The length that isn't in the middle of the gap between the boxes.
  off_center: Int = 0,
}

Cost is Ordered

// Whether it's worse in anything up to the bends. Making room to untangle can lower the crowding,
// and that mustn't pay for a bend.
fn Cost.exceeds(self, limit: Cost) -> Bool {
  @crossing > limit.crossing
    or @toll > limit.toll
    or @crowding > limit.crowding
    or @lost_corners > limit.lost_corners
    or @bends > limit.bends
}

// The cost of a route after one part of it is exchanged for another.
fn Cost.exchanged(self, given: Cost, taken: Cost) -> Cost {
  Cost {
    crossing: exchanged(@crossing, given.crossing, taken.crossing),
    toll: Toll {
      loops: counted(@toll.loops, Int(taken.toll.loops) - given.toll.loops),
      strays: counted(@toll.strays, Int(taken.toll.strays) - given.toll.strays),
      inside: exchanged(@toll.inside, given.toll.inside, taken.toll.inside),
      entries: counted(@toll.entries, Int(taken.toll.entries) - given.toll.entries),
      squeezes: counted(@toll.squeezes, Int(taken.toll.squeezes) - given.toll.squeezes),
    },
    crowding: exchanged(@crowding, given.crowding, taken.crowding),
    lost_corners: counted(@lost_corners, Int(taken.lost_corners) - given.lost_corners),
    bends: counted(@bends, Int(taken.bends) - given.bends),
    lanes: counted(@lanes, Int(taken.lanes) - given.lanes),
    lost_length: exchanged(@lost_length, given.lost_length, taken.lost_length),
    from_place: exchanged(@from_place, given.from_place, taken.from_place),
    length: exchanged(@length, given.length, taken.length),
    moved: counted(@moved, Int(taken.moved) - given.moved),
    off_center: exchanged(@off_center, given.off_center, taken.off_center),
  }
}

fn exchanged(total: Int, given: Int, taken: Int) -> Int {
  plus(total.checked_sub(given) else too_large(), taken)
}

// The tip of a partial route. `previous` is the place in the trail of the step before it, and is
// none at the source's port. A step that reaches the next pin is copied, as the next leg's start.
type Step {
  point: Point,
  heading: Side,
  leg: Size = 0,
  is_start: Bool = false,
  is_on_pin: Bool = false,
  cost: Cost = Cost {},
  previous: Size? = none,
}

fn Step.line(self) -> Line { @point.line(@heading.axis) }

// A route never doubles back, and it begins a leg by leaving its port or turning onto its pin.
fn Step.may_go(self, heading: Side, leg: Leg) -> Bool {
  if not @is_start { return heading != @heading.opposite() }
  if leg.pin is some(pin) and @previous is not none {
    heading.axis == pin.line.axis
  } else {
    heading == @heading
  }
}

fn is_cheaper(a: Step, b: Step) -> Bool { a.cost < b.cost }

// A larger grid's slots couldn't be numbered.
const max_crossings = 1 << 46

// Some lines are only there for part of their length. `columns` has that stretch for each of the
// `xs`, and `rows` for each of the `ys`.
type Grid {
  xs: List<Coordinate>,
  ys: List<Coordinate>,
  columns: List<Span>,
  rows: List<Span>,
  has_partial_lines: Bool,
}
  claim @columns.size == @xs.size and @rows.size == @ys.size
  claim is_rising(@xs) and is_rising(@ys) and @xs.size * @ys.size <= max_crossings

spec fn is_rising(stops: [Coordinate]) -> Bool {
  every i in 0..stops.size {
    every j in 0..i { stops[j] < stops[i] }
  }
}

fn Grid.new(lines: [Line], partial: Map<Line, Span>) -> Grid {
  claim every line in lines { result.has_line(line) }

  all = lines + partial.keys()
  (xs, ys) = (positions(all, :vertical), positions(all, :horizontal))
  if i128(xs.size) * i128(ys.size) > max_crossings { too_large() }
  columns = xs.map(at => stretch_of(Line { axis: :vertical, at }, lines, partial))
  rows = ys.map(at => stretch_of(Line { axis: :horizontal, at }, lines, partial))
  Grid { xs, ys, columns, rows, has_partial_lines: not partial.is_empty() }
}

fn stretch_of(line: Line, lines: [Line], partial: Map<Line, Span>) -> Span {
  if partial.get(line) is some(stretch) and not lines.has(line) { stretch } else { everywhere }
}

fn positions(lines: [Line], axis: Axis) -> List<Coordinate> {
  claim is_rising(result)
  claim every line in lines {
    if line.axis == axis { result.has(line.at) }
  }

  var found = lines.filter(line => line.axis == axis).map(line => line.at).sorted()
  found.dedup()
  found
}

fn Grid.has_point(self, point: Point) -> Bool { @xs.has(point.x) and @ys.has(point.y) }

// Where a route along this axis crosses the grid's lines.
fn Grid.stops(self, axis: Axis) -> [Coordinate] {
  if axis == :horizontal { @xs } else { @ys }
}

// How far the line at each of those stops goes.
fn Grid.stretches(self, axis: Axis) -> [Span] {
  if axis == :horizontal { @columns } else { @rows }
}

// Returns the next place ahead where two of the grid's lines cross.
fn Grid.next(self, point: Point, heading: Side) -> Point? {
  claim if result is some(next) {
    Port { point, side: heading }.faces(next) and @stops(heading.axis).has(next.along(heading.axis))
  }

  claim every at in @stops(heading.axis) {
    if (at - point.along(heading.axis)).sign() == heading.sign
        and @has_line(point.line(heading.axis))
        and @has_line(Line { axis: heading.axis.other(), at }) {
      result is some(next) and (at - next.along(heading.axis)).sign() != -heading.sign
    }
  }

  (axis, across) = (heading.axis, heading.axis.other())
  (stops, stretches) = (@stops(axis), @stretches(axis))
  (here, level) = (point.along(axis), point.along(across))
  i = if heading.sign > 0 {
    first = stops.partition_point(at => at <= here)
    first + (try stretches[first..].find_where(stretch => stretch.has(level)))
  } else {
    behind = stretches[..stops.partition_point(at => at < here)]
    try behind.find_last_where(stretch => stretch.has(level))
  }

  if @has_partial_lines {
    own = try @stretches(across).get(@stops(across).partition_point(at => at < level))
    if not own.has(stops[i]) { return none }
  }

  point.onto(Line { axis: across, at: stops[i] })
}

// Numbers each crossing of the grid, and each way of arriving there, from 0 up to `slot_count`.
fn Grid.slot(self, point: Point, heading: Side) -> Size {
  proved require @has_point(point)
  claim result < @xs.size * @ys.size * 4
  claim @point_at(result) == point and heading_at(result) == heading

  column = @xs.partition_point(x => x < point.x)
  row = @ys.partition_point(y => y < point.y)
  (row * @xs.size + column) * 4 + Int(heading)
}

fn Grid.slot_count(self) -> Size { @xs.size * @ys.size * 4 }

// The search for one leg.
type Search {
  terrain: read Terrain,
  legs: [Leg],
  number: Size,
  // Only the last leg has any.
  goals: [Port],
  grid: Grid,
  // The cheapest way that's been found to each of the grid's slots.
  cheapest: List<Cost?>,
  // Whether that way is in the trail yet. Costs only grow along a route, so none can beat it then.
  is_settled: List<Bool>,
  queue: Heap<Step> = Heap(),
  // The last step of the best whole route so far.
  best: Step? = none,
}

fn Search.new(
  terrain: Terrain,
  legs: [Leg],
  number: Size,
  goals: [Port],
  edit budget: Budget,
) -> Search fails Spent {
  proved require are_legs(legs) and number < legs.size
  claim if succeeds {
    identical(result.terrain, terrain)
      and identical(result.legs, legs)
      and result.number == number
      and result.goals == goals
      and result.best is none
  }

  claim if succeeds {
    result.queue.is_empty()
      and not result.is_settled.has(true)
      and result.has_its_lines()
      and result.is_settled.size == result.cheapest.size
      and result.cheapest.size == result.grid.xs.size * result.grid.ys.size * 4
      and every cheapest in result.cheapest { cheapest is none }
  }

  lines = usual_lines(legs, number, terrain) + legs[number].lanes
  grid = Grid(lines, legs[number].surroundings?.ways else Map())
  budget.spend(grid.slot_count(), 30)
  Search {
    terrain,
    legs,
    number,
    goals,
    grid,
    cheapest: List.filled(grid.slot_count(), none),
    is_settled: List.filled(grid.slot_count(), false),
  }
}

// The work of going on from one step. A wary search also goes back over the route so far.
fn Search.step_price(self) -> Work {
  require @number < @legs.size

  (leg, lines) = (@legs[@number], @grid.xs.size + @grid.ys.size)
  500
    + 5 * (leg.surroundings?.most_on_a_track else 0)
    + (if leg.is_wary { 5 * lines } else { lines / 2 })
}

// The lines of a leg's grid, apart from those for going round obstacles or avoiding loops.
fn usual_lines(legs: [Leg], number: Size, terrain: Terrain) -> List<Line> {
  require number < legs.size

  var lines = terrain.lines + legs[number].lines + legs[number].lines_across_anchors()
  if legs.get(number + 1) is some(next) and next.pin is some(pin) {
    lines.push(pin.line)
    lines += next.lines_across_anchors()
  }

  lines
}

// Returns the best route that runs along each hand-placed guide in turn. Among routes that are
// equally tidy, it prefers the one that keeps most of the other guides.
//
// Each leg has a small grid of its own, and hands on every way of reaching the next pin. So the
// route is the best as a whole, and the work only grows in step with the number of pins. That
// search can't see loops, so a route that has one is then untangled.
internal fn find(
  source: End,
  target: End,
  guides: [Guide],
  obstacles: Obstacles,
  margin: Margin,
  edit budget: Budget,
) -> List<Run> {
  claim never panics except [too_large]
  claim joins(result, source, target) and stays_out(result, source, target)
  claim obeys_loop_rule(result, source, target)
  claim every guide in guides {
    if guide.is_hand_placed() { has_placed(result, guide.line) }
  }

  terrain = terrain_for(source, target, guides, margin)
  all_legs = legs_for(terrain, guides, obstacles)
  round_obstacles(plain_route(terrain, all_legs), terrain, all_legs, obstacles, edit budget)
}

// Returns the best route if there were no obstacles. That's always needed, so it has no limit.
fn plain_route(terrain: Terrain, legs: [Leg]) -> Found {
  proved require are_legs(legs)
  claim is_untangled(result.runs, terrain, legs)

  var budget = Budget(Int.max_value())
  refined(cheapest_route(terrain, legs, edit budget), terrain, legs, edit budget) catch _ {
    too_large()
  }
}

fn terrain_for(source: End, target: End, guides: [Guide], margin: Margin) -> Terrain {
  claim result.source == source and result.target == target

  var terrain = Terrain(source, target, margin)
  for guide in guides {
    if not guide.is_hand_placed() { continue }
    terrain.make_room_for(guide.line)
    terrain.open_gap_for(guide.line)
  }

  terrain
}

// Hand-placed segments on one line join into one, unless a box is between them.
fn legs_for(terrain: Terrain, guides: [Guide], obstacles: Obstacles) -> List<Leg> {
  claim are_legs(result)
  claim every guide in guides {
    if guide.is_hand_placed() { has_pin(result, guide.line) }
  }

  legs(united(guides, (line, span) => {
    terrain.own_boxes().any(box => line.area(span).meets(box.area()))
      or obstacles.block(line, span, terrain.margin)
  }))
}

// A whole route, and what's wrong with it.
type Found { runs: List<Run>, cost: Cost }

// Makes the cheapest route the best one.
fn refined(take cheapest: Found, terrain: Terrain, legs: [Leg], edit budget: Budget) -> Found
    fails Spent {
  proved require are_legs(legs) and is_found(cheapest.runs, terrain, legs)
  claim if succeeds { is_untangled(result.runs, terrain, legs) }

  near_its_places(without_loops(cheapest, terrain, legs, edit budget), terrain, legs, edit budget)
}

// Replaces a route that has strayed from its hand-placed segments' places, if a nearer one costs
// nothing but length.
//
// The first search doesn't count that distance, since a new cost would reorder routes that tie, and
// change some that are already in place. It also shows how few bends and loops there can be.
fn near_its_places(take first: Found, terrain: Terrain, legs: [Leg], edit budget: Budget) -> Found
    fails Spent {
  proved require are_legs(legs) and is_untangled(first.runs, terrain, legs)
  claim if succeeds { is_untangled(result.runs, terrain, legs) }

  distance = distance_from_places(first.runs, legs)
  if distance == 0 { return first }
  second = best_route(terrain, legs.map(leg => Leg { ..leg, is_tethered: true }), edit budget)
  is_better = distance_from_places(second.runs, legs) < distance
    and second.cost.toll <= first.cost.toll
    and second.cost.bends <= first.cost.bends
    and second.cost.lanes <= first.cost.lanes
    and loop_count(second.runs) <= loop_count(first.runs)
  if is_better { second } else { first }
}

// Returns the cheapest route, unless it has a loop that there's room to avoid.
fn best_route(terrain: Terrain, legs: [Leg], edit budget: Budget) -> Found fails Spent {
  proved require are_legs(legs)
  claim if succeeds { is_untangled(result.runs, terrain, legs) }

  without_loops(cheapest_route(terrain, legs, edit budget), terrain, legs, edit budget)
}

fn without_loops(take found: Found, terrain: Terrain, legs: [Leg], edit budget: Budget) -> Found
    fails Spent {
  proved require are_legs(legs) and is_found(found.runs, terrain, legs)
  claim if succeeds { is_untangled(result.runs, terrain, legs) }

  (source, target) = (terrain.source, terrain.target)
  if not can_avoid_loops(source, target) { return found }
  is_closed = found.runs[0].segment.from == found.runs[found.runs.size - 1].segment.to
  if not is_closed and loops_to_avoid(found.runs, legs) == 0 { return found }
  roomy = terrain.with_room_to_untangle()
  if source.box == target.box { return best_of_each_side(roomy, legs, edit budget) }
  untangled(found, roomy, legs, edit budget) else found
}

// Returns the best route if loops didn't matter.
fn cheapest_route(terrain: Terrain, legs: [Leg], edit budget: Budget) -> Found fails Spent {
  proved require are_legs(legs)
  claim if succeeds { is_found(result.runs, terrain, legs) }

  var trail = List<Step>()
  last = explore_legs(terrain, legs, terrain.goals(), edit trail, edit budget) else never
  Found { runs: route_to(last, trail, terrain, legs), cost: last.cost }
}

// Fills the trail, a leg at a time, and returns the last step of the best route to any goal.
// With no goals, the trail gets every slot of every leg.
fn explore_legs(
  terrain: Terrain,
  legs: [Leg],
  goals: [Port],
  edit trail: List<Step>,
  edit budget: Budget,
) -> Step? fails Spent {
  proved require are_legs(legs) and trail.is_empty()
  proved require every goal in goals { terrain.has_goal(goal.point, goal.side) }
  claim if succeeds { is_trail(trail, terrain, legs) }
  claim if succeeds and result is some(last) { is_last(last, trail, terrain, legs) }
  claim if succeeds and has_every_goal(goals, terrain) {
    result is some(last) and last.is_good(terrain)
  }

  claim if succeeds and goals.is_empty() { is_complete(trail, terrain, legs) }

  var starts = terrain.source.ports()
    .map(port => Step { point: port.point, heading: port.side, is_start: true })
  prove has_way_on(starts, legs[0], terrain) by { each_end_has_an_exit(terrain) }
  for i in 0..legs.size - 1 {
    invariant is_trail(trail, terrain, legs) and are_starts(starts, i, trail, terrain, legs)
    invariant has_way_on(starts, legs[i], terrain) and every step in trail { step.leg < i }
    invariant is_complete_before(i, trail, starts, terrain, legs)

    first = trail.size
    spec former = trail
    var search = Search(terrain, legs, i, [], edit budget)
    search.explore(starts, edit trail, edit budget)
    proof reaches_the_pin(search, trail, starts, legs[i + 1].lines[0])
    next = search.arrivals(trail, first)
    proof completes_a_leg(search, trail, former, starts, next)
    starts = next
  }

  spec former = trail
  var search = Search(terrain, legs, legs.size - 1, goals, edit budget)
  search.explore(starts, edit trail, edit budget)
  proof if has_every_goal(goals, terrain) and not search.has_good_route() {
    reaches_the_target(search, trail, starts)
  }

  proof if goals.is_empty() { completes_a_leg(search, trail, former, starts, []) }
  search.best
}

// Returns the next leg's starts. This leg's steps begin at `first`.
fn Search.arrivals(self, trail: [Step], first: Size) -> List<Step> {
  proved require @number + 1 < @legs.size and is_trail(trail, @terrain, @legs)
  proved require first <= trail.size and every i in first..trail.size { trail[i].leg == @number }
  proved require any i in first..trail.size {
    is_gate(trail[i], @legs[@number + 1].lines[0], @terrain)
  }

  claim are_starts(result, @number + 1, trail, @terrain, @legs)
  claim has_way_on(result, @legs[@number + 1], @terrain)
  claim has_arrivals(trail[first..], result, @legs)

  pin = @legs[@number + 1].lines[0]
  var starts = List<Step>()
  for i in first..trail.size {
    invariant every done in first..i {
      if trail[done].can_join(pin) { has_start_after(starts, trail[done]) }
    }

    start = arrival(trail[i], @legs[@number], pin) else continue
    starts.push(start)
  }

  starts
}

// A route turns onto the next pin, unless that lines up with its port. From the start of any leg
// but the first, it would skip that leg's own pin.
fn Step.can_join(self, pin: Line) -> Bool {
  is_ready = if @is_start { @leg == 0 and @line() == pin } else { @heading.axis != pin.axis }
  is_ready and @point.line(pin.axis) == pin
}

// Returns a start for the next leg, if a route can go on along its pin after this step.
fn arrival(step: Step, leg: Leg, pin: Line) -> Step? {
  require step.leg < 1 << 56

  if not step.can_join(pin) { return none }
  var start = Step { ..step, leg: step.leg + 1, is_start: true }
  start.cost.leave_pin(step, leg)
  if leg.has_corner_with(pin) and not step.is_on_pin {
    start.cost.lost_corners = counted(start.cost.lost_corners)
  }

  start
}

// Adds the cheapest way to each slot to the trail, until none could beat the best whole route.
fn Search.explore(edit self, starts: [Step], edit trail: List<Step>, edit budget: Budget)
    fails Spent {
  proved require @is_under_way(trail) and not @is_settled.has(true)
  proved require are_starts(starts, @number, trail, @terrain, @legs)
  claim if succeeds {
    @continues(old self) and @is_linked_to(trail) and @has_extended(trail, old trail)
  }

  claim if succeeds {
    every start in starts { trail.has(start) }
  }

  claim if succeeds { @has_good_route() or @is_exhausted(trail) }

  price = @step_price()
  for start in starts {
    budget.spend(1, price)
    proof pushing_keeps_order(self, trail, start)
    trail.push(start)
    @visit(trail)
  }

  while not @queue.is_empty() {
    decreases (@is_settled.count(is_settled => not is_settled), @queue.size)

    // Every way on from the trail has been found, and a slot is only settled by a step that crosses
    // a box once there are no others left.
    invariant @is_under_way(trail) and (not @has_good_in_queue() or @has_settled_only_good(trail))

    if @best is some(best) and @queue.peek() is some(next) and best.cost <= next.cost { return }
    budget.spend(1, price)
    if @settle_next(edit trail) { @visit(trail) }
  }
}

// Moves the cheapest step from the queue to the trail. Returns false if its slot has one already.
fn Search.settle_next(edit self, edit trail: List<Step>) -> Bool {
  proved require @is_under_way(trail) and not @queue.is_empty()
  proved require not @has_good_in_queue() or @has_settled_only_good(trail)
  claim @continues(old self) and @has_extended(trail, old trail)
  claim if result { @is_ready_to_visit(trail) } else { @is_under_way(trail) }
  claim if (old self).has_good_in_queue() {
    @has_settled_only_good(trail)
  } else {
    not @has_good_in_queue() and (not result or not trail[trail.size - 1].is_good(@terrain))
  }

  claim @queue.size < old @queue.size
  claim @is_settled.count(is_settled => not is_settled)
    == (old @is_settled).count(is_settled => not is_settled) - (if result { 1 } else { 0 })

  step = @queue.pop(is_cheaper) else never
  prove step.is_good(@terrain) == (old self).has_good_in_queue()
  prove every each in (old @queue).items() { each == step or @queue.items().has(each) }
  slot = @grid.slot(step.point, step.heading)
  if @is_settled[slot] {
    prove @has_all_of(trail, old self, trail)
    return false
  }

  @is_settled[slot] = true
  trail.push(step)
  prove @has_all_of(trail, old self, old trail)
  true
}

// Tries each way on from the trail's last step.
fn Search.visit(edit self, trail: [Step]) {
  proved require @is_ready_to_visit(trail)
  claim @continues(old self) and @is_under_way(trail) and @is_settled == old @is_settled
  claim if @has_good_in_queue() {
    (old self).has_good_in_queue() or trail[trail.size - 1].is_good(@terrain)
  }

  step = trail[trail.size - 1]
  for done, heading in Side.all {
    invariant @has_all_of(trail, old self, trail)
    invariant every side in Side.all[..done] {
      if @is_open(step, side) { @has_gone_on(trail, step.point, side) }
    }

    if step.may_go(heading, @legs[@number]) {
      @go_to_goal(trail, heading)
      @go_on(trail, heading)
      if step.is_start { @go_to_anchors(trail, heading) }
    }
  }
}

// Extends the trail's last step to a port, if there's one straight ahead.
fn Search.go_to_goal(edit self, trail: [Step], heading: Side) {
  proved require @is_linked_to(trail) and @may_go(trail, heading)
  claim identical(self, Search { ..old self, best: @best }) and @is_linked_to(trail)
  claim @has_good_route() or not (old self).has_good_route()
  claim every goal in @goals {
    if trail[trail.size - 1].is_good(@terrain)
        and @leads_to(goal, trail[trail.size - 1].point, heading) {
      @has_good_route()
    }
  }

  for goal in @goals {
    if heading != goal.side.opposite() or not goal.faces(trail[trail.size - 1].point) { continue }
    var step = step_to(trail, heading, goal.point, @legs[@number], @terrain)
    step.cost.leave_pin(step, @legs[@number])
    if not (@best is some(best) and best.cost <= step.cost) { @best = step }
  }
}

// Extends the trail's last step to the next crossing.
fn Search.go_on(edit self, trail: [Step], heading: Side) {
  proved require @is_linked_to(trail) and @is_in_order(trail) and @may_go(trail, heading)
  spec last = trail[trail.size - 1]
  claim @has_only_queued(old self, trail)
  claim if last.is_good(@terrain)
      and @grid.next(last.point, heading) is some(next)
      and @terrain.is_clear(Segment { from: last.point, to: next }) {
    @has_found(trail, next, heading)
  }

  next = @grid.next(trail[trail.size - 1].point, heading) else return
  prove @grid.stops(heading.axis.other()).has(last.point.along(heading.axis.other()))
  @go_to(trail, heading, next)
}

// It's a leg's first step that has to touch its anchors, so it may go straight to each that's
// ahead. That way no later step has to know whether the route has been there.
fn Search.go_to_anchors(edit self, trail: [Step], heading: Side) {
  proved require @is_linked_to(trail) and @is_in_order(trail) and @may_go(trail, heading)
  claim @has_only_queued(old self, trail)

  from = trail[trail.size - 1].point
  for anchor in copy @legs[@number].anchors {
    at = if heading.sign > 0 { anchor.low } else { anchor.high }
    point = from.onto(Line { axis: heading.axis.other(), at })
    if Port { point: from, side: heading }.faces(point) and @grid.has_point(point) {
      @go_to(trail, heading, point)
    }
  }
}

// Queues a step from the trail's last to this crossing, unless there's a way there that's as cheap.
fn Search.go_to(edit self, trail: [Step], heading: Side, next: Point) {
  proved require @is_linked_to(trail) and @is_in_order(trail) and @may_go(trail, heading)
  spec last = trail[trail.size - 1]
  proved require Port { point: last.point, side: heading }.faces(next) and @grid.has_point(next)
  claim @has_only_queued(old self, trail)
  claim if last.is_good(@terrain) and @terrain.is_clear(Segment { from: last.point, to: next }) {
    @has_found(trail, next, heading)
  }

  slot = @grid.slot(next, heading)

  // A step never lowers the cost, so this saves working it out.
  if @cheapest[slot] is some(cost) and cost <= trail[trail.size - 1].cost { return }
  step = step_to(trail, heading, next, @legs[@number], @terrain)
  if @cheapest[slot] is some(cost) and cost <= step.cost { return }
  @cheapest[slot] = step.cost
  @queue.push(step, is_cheaper)
  prove @queue.items().has(step) and every each in (old @queue).items() { @queue.items().has(each) }
  prove @has_all_of(trail, old self, trail)
}

fn step_to(trail: [Step], heading: Side, point: Point, leg: Leg, terrain: Terrain) -> Step {
  require trail.size > 0
  claim result.point == point and result.heading == heading and result.previous == trail.size - 1
  claim result.leg == trail[trail.size - 1].leg and not result.is_start
  claim result.is_on_pin == (leg.pin?.line == result.line())
  claim result.cost.crossing >= trail[trail.size - 1].cost.crossing
  claim if Port { point: trail[trail.size - 1].point, side: heading }.faces(point) {
    (result.cost.crossing == trail[trail.size - 1].cost.crossing) == keeps_out(
      Segment { from: trail[trail.size - 1].point, to: point },
      terrain.source.box,
      terrain.target.box,
    )
  }

  last = trail[trail.size - 1]
  line = point.line(heading.axis)
  span = Span.between(last.point.along(line.axis), point.along(line.axis))
  is_on_pin = leg.pin?.line == line
  is_new_segment = heading != last.heading or last.previous is none

  var cost = last.cost
  cost.crossing = plus(cost.crossing, terrain.crossing(line, span))
  if leg.surroundings is some(around) {
    cost.pass(around, last, heading, point, terrain)
    cost.look_ahead(leg.aims, last, heading, point)
  } else {
    cost.crowd(terrain.crowding(line, span, heading))
  }

  if last.is_start {
    cost.toll.strays =
      counted(cost.toll.strays, leg.anchors.count(anchor => not anchor.meets(span)))
  }

  if leg.is_wary and is_tangling(trail, point, leg) { cost.toll.loops = counted(cost.toll.loops) }
  if heading != last.heading { cost.bends = counted(cost.bends) }
  if leg.runs_close { cost.toll.squeezes = cost.bends }
  if is_new_segment {
    if is_on_pin { cost.join_pin(last, heading, leg) } else { cost.leave_pin(last, leg) }
  }

  if is_new_segment and (leg.lanes.has(line) or terrain.is_spare(line)) {
    cost.lanes = counted(cost.lanes)
  }

  cost.length = plus(cost.length, span.length())
  if is_new_segment and not leg.lines.has(line) { cost.moved = counted(cost.moved) }
  if not terrain.middles.has(line) { cost.off_center = plus(cost.off_center, span.length()) }
  Step { point, heading, leg: last.leg, is_on_pin, cost, previous: trail.size - 1 }
}

// Pays for the part of the pin that's cut off by joining it after this step, and for first joining
// it beyond its place. Running along it backward loses all of it.
fn Cost.join_pin(edit self, step: Step, heading: Side, leg: Leg) {
  claim @crossing == old @crossing

  Extent { span, heading: former, place, .. } = leg.pin?.extent else return
  lost = if heading == former { span.behind(step.point, heading) } else { span.length() }
  @lost_length = plus(@lost_length, lost)
  if leg.is_tethered and step.is_start {
    @from_place = plus(@from_place, place.overshoot(step.point, heading))
  }
}

// If this step is on the pin, pays for the part that's cut off by leaving it here, and for stopping
// short of its place.
fn Cost.leave_pin(edit self, step: Step, leg: Leg) {
  claim @crossing == old @crossing

  Extent { span, heading, place, .. } = leg.pin?.extent else return
  if not step.is_on_pin { return }
  back = step.heading.opposite()
  if step.heading == heading {
    @lost_length = plus(@lost_length, span.behind(step.point, back))
  }

  if leg.is_tethered {
    @from_place = plus(@from_place, place.overshoot(step.point, back))
  }
}

// Whether the segment from one step to the next is hand-placed. One that only comes back to the
// pin's line isn't, unless it does so to keep a hand-placed bend.
fn is_placed(last: Step, step: Step, legs: [Leg]) -> Bool {
  step.is_on_pin and (last.is_start or ends_at_a_corner(legs, last.leg))
}

// The terrain is only for the claims.
fn route_to(last: Step, trail: [Step], terrain: Terrain, legs: [Leg]) -> List<Run> {
  proved require is_trail(trail, terrain, legs) and is_last(last, trail, terrain, legs)
  claim joins(result, terrain.source, terrain.target) and has_pins_after(result, legs, 0)
  claim terrain.is_goal_of(result[result.size - 1].segment)
  claim if last.is_good(terrain) { stays_out(result, terrain.source, terrain.target) }

  var step = last, runs = Deque<Run>()
  while step.previous is some(previous) {
    decreases if step.previous is some(place) { place + 1 } else { 0 }
    invariant is_linked(step, trail, trail.size, terrain, legs)
    invariant if last.is_good(terrain) {
      step.is_good(terrain) and every run in runs.items() { terrain.is_clear(run.segment) }
    }

    invariant if runs.is_empty() {
      step == last
    } else {
      is_tail(runs.items(), step, terrain, legs)
        and step.may_go(runs[0].segment.heading(), legs[step.leg])
        and has_pins_after(runs.items()[1..], legs, step.leg)
        and (not step.is_start or step.leg == 0 or runs[0].is_hand_placed)
    }

    var run = Run {
      segment: Segment { from: trail[previous].point, to: step.point },
      is_hand_placed: is_placed(trail[previous], step, legs),
    }

    if runs.first() is some(later) and later.segment.heading() == step.heading {
      run.segment.to = later.segment.to
      run.is_hand_placed = run.is_hand_placed or later.is_hand_placed
      runs.pop_front()
    }

    prove has_pins_after(runs.items(), legs, trail[previous].leg)
    proof gains_a_pin(run, runs.items(), legs, trail[previous])
    runs.push_front(run)
    step = trail[previous]
  }

  runs.into_list()
}
