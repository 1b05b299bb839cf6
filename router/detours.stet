// Takes a route round the diagram's other boxes.
//
// A grid with lines for every obstacle would be far too large, and most of them aren't in the way.
// So a leg only learns of an obstacle once its route has come near it, and the search is then
// repeated. More obstacles can only add to a route's cost, so a best route that comes near no new
// one is the best among them all.

part of router

// For each leg, whether it has noticed each obstacle.
type Noticed = List<List<Bool>>

spec fn is_table(noticed: Noticed, legs: Int, obstacles: Int) -> Bool {
  noticed.size == legs and every row in noticed { row.size == obstacles }
}

spec fn unnoticed(noticed: Noticed) -> Int {
  claim result >= 0

  noticed.sum(row => row.count(is_known => not is_known))
}

type Detour {
  terrain: read Terrain,
  legs: [Leg],
  obstacles: read Obstacles,
  // It adds what it has learned to these, for each search.
  settings: Settings,
  known: Noticed,
  // The obstacles that a leg may run right beside, if that lowers the toll.
  hugged: Noticed,
  // An obstacle's lines end where a route along them would be more crowded than this.
  allowance: Allowance = 0,
  // How far from a route it looks for obstacles, once that has met a new one.
  sight: Length = 0,
}
  claim are_legs(@legs) and is_table(@known, @legs.size, @obstacles.boxes.size)
  claim is_table(@hugged, @legs.size, @obstacles.boxes.size)

spec fn Detour.continues(self, before: Detour) -> Bool {
  identical(@terrain, before.terrain) and identical(@legs, before.legs)
}

// Each search but the last lowers this.
spec fn Detour.left_to_learn(self) -> Int { unnoticed(@known) + Int.max_value() - @allowance }

fn Detour.new(
  terrain: Terrain,
  legs: [Leg],
  obstacles: Obstacles,
  take settings: Settings = Settings {},
) -> Detour {
  proved require are_legs(legs)
  claim identical(result.terrain, terrain) and identical(result.legs, legs)

  nothing = List.filled(legs.size, List.filled(obstacles.boxes.size, false))
  Detour { terrain, legs, obstacles, settings, known: nothing, hugged: nothing }
}

// Replaces a route with the best one. If the budget runs out, it's left as the best so far.
fn Detour.improve(edit self, edit best: Found, edit budget: Budget) fails Spent {
  proved require is_untangled(best.runs, @terrain, @legs)
  claim @continues(old self) and is_untangled(best.runs, @terrain, @legs)

  best = @search_and_learn(edit budget)
  var ideal = best

  // Running right beside a box takes many more lines, and is ugly. So it's first tried with just
  // the obstacles that are to blame, and then only used if it saves more than some crowding.
  while best.cost.toll > Toll {} and @blame(ideal.runs) {
    decreases unnoticed(@hugged)

    settings = @settings_knowing(@hugged, edit budget)
    ideal =
      Problem { terrain: @terrain, legs: @legs, settings }.cheapest_avoiding_loops(edit budget)
    if ideal.cost.toll >= best.cost.toll { break }
    rival = @search_and_learn(edit budget)
    if rival.cost.toll < best.cost.toll { best = rival }
    if best.cost.toll <= ideal.cost.toll { break }
  }
}

// Searches until the route comes near no new obstacle, and no longer line could make it better.
fn Detour.search_and_learn(edit self, edit budget: Budget) -> Found fails Spent {
  claim if succeeds { @continues(old self) and identical(@hugged, old @hugged) }
  claim if succeeds { is_untangled(result.runs, @terrain, @legs) }

  loop {
    decreases @left_to_learn()

    settings = @settings_knowing(@known, edit budget)
    problem = Problem { terrain: @terrain, legs: @legs, settings }
    cheapest = problem.cheapest_route(edit budget)
    if @learn_from(cheapest) { continue }
    found = problem.with_loops_and_places_mended(cheapest, edit budget)
    if not @learn_from(found) { return found }
  }
}

// Returns whether the search that found this route lacked anything.
fn Detour.learn_from(edit self, found: Found) -> Bool {
  claim @continues(old self) and identical(@hugged, old @hugged)
  claim @left_to_learn() <= (old self).left_to_learn() - (if result { 1 } else { 0 })

  // A margin may be far wider than the gaps that such a route takes.
  if @settings.manner.runs_close() {
    return notice(edit @known, found.runs, @legs, @obstacles.boxes, (area, box) => {
      area.meets(box.widened(min(@terrain.margin - 1, max(box.width, box.height))))
    })
  }

  is_crowded = found.cost.crowding > @allowance
  @allowance = max(@allowance, found.cost.crowding)
  if not @notice_within(found.runs, @terrain.margin - 1) { return is_crowded }

  // While it keeps meeting more, it looks farther each time, so that there are few searches.
  _ = @notice_within(found.runs, @sight)
  @sight = min(2 * @sight + @terrain.margin, 1_000_000_000)
  true
}

// Has each leg learn of the obstacles that are this near its runs. Returns whether any was new.
fn Detour.notice_within(edit self, runs: [Run], distance: Length) -> Bool {
  claim @continues(old self) and identical(@hugged, old @hugged) and @allowance == old @allowance
  claim unnoticed(@known) <= unnoticed(old @known) - (if result { 1 } else { 0 })

  notice(
    edit @known,
    runs,
    @legs,
    @obstacles.boxes,
    (area, box) => area.meets(box.widened(distance)),
  )
}

// Lets each leg hug the obstacles that its runs pay a toll for. Returns whether any was new.
fn Detour.blame(edit self, runs: [Run]) -> Bool {
  claim @continues(old self) and (not result or unnoticed(@hugged) < unnoticed(old @hugged))

  notice(edit @hugged, runs, @legs, @obstacles.boxes, (area, box) => {
    takes_toll(box, area, @terrain, @obstacles)
  })
}

fn notice(
  edit noticed: Noticed,
  runs: [Run],
  legs: [Leg],
  obstacles: [Rect],
  is_met: fn(Area, Rect) -> Bool,
) -> Bool {
  proved require legs.size > 0 and is_table(noticed, legs.size, obstacles.size)
  claim is_table(noticed, legs.size, obstacles.size)
  claim unnoticed(noticed) <= unnoticed(old noticed) - (if result { 1 } else { 0 })

  var leg: Size = 0, is_new = false
  for run in runs {
    if begins_leg(run, legs, leg + 1) { leg += 1 }
    area = run.segment.area()
    for i, obstacle in obstacles {
      invariant unnoticed(noticed) <= unnoticed(old noticed) - (if is_new { 1 } else { 0 })

      if not noticed[leg][i] and is_met(area, obstacle) {
        noticed[leg][i] = true
        is_new = true
      }
    }
  }

  is_new
}

// Gives each leg the surroundings of these obstacles, and of those that it may hug.
fn Detour.settings_knowing(self, known: Noticed, edit budget: Budget) -> Settings fails Spent {
  proved require is_table(known, @legs.size, @obstacles.boxes.size)

  var settings = copy @settings
  settings.legs.grow_to(@legs.size, plain_leg)
  for n in 0..@legs.size {
    budget.spend(known[n].size, prices.obstacle)
    (spaced, hugged) = @boxes_of(n, known[n])
    var around = @surroundings_of(spaced + hugged, edit budget) else continue
    lines = usual_lines(@legs, n, @terrain.with_room_to_untangle()) + settings.legs[n].extra_lines
    around.survey(lines, edit budget)
    @add_ways(edit around, hugged, edit budget)
    settings.legs[n].surroundings = around
  }

  settings.legs[@legs.size - 1].aims = @terrain.target.ports()
  settings
}

// Returns the obstacles that a leg keeps its margin from, and those that it may hug.
fn Detour.boxes_of(self, leg: Size, known: [Bool]) -> (List<Rect>, List<Rect>) {
  proved require leg < @legs.size and known.size == @obstacles.boxes.size

  var spaced = List<Rect>(), hugged = List<Rect>()
  for i, box in @obstacles.boxes {
    if @hugged[leg][i] or (known[i] and @settings.manner == :tight) {
      hugged.push(box)
    } else if known[i] {
      spaced.push(box)
    }
  }

  (spaced, hugged)
}

// A leg that knows of no obstacle has none, unless it needs the lines beside its own boxes.
fn Detour.surroundings_of(self, boxes: [Rect], edit budget: Budget) -> Surroundings? fails Spent {
  if boxes.is_empty() and @settings.manner != :tight { return none }
  Surroundings(@terrain, boxes, @obstacles, @settings.manner, edit budget)
}

fn Detour.add_ways(self, edit around: Surroundings, hugged: [Rect], edit budget: Budget)
    fails Spent {
  match @settings.manner {
    :spacious => {
      around.add_ways_round(@allowance, edit budget)
      if not hugged.is_empty() { around.add_ways_beside(hugged, @terrain, edit budget) }
    }
    :close => around.add_close_ways(hugged, edit budget)
    :tight => {
      around.add_close_ways(hugged, edit budget)
      around.add_ways_beside([], @terrain, edit budget)
    }
  }
}
