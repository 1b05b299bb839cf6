// Avoids loops with at most one pin, if that's anchored or there are obstacles.
//
// There the untangling could take very long, since it tries every cheaper way through the diagram
// before it adds a bend. A wary search doesn't, as it's the usual one with a toll on meeting the
// route so far. It only keeps the cheapest way to each slot, so with a pin it can miss a route.

part of router

// Returns the best route that it can find with no loop. That rule comes before all else, so failing
// that it gives up the margins, and then the obstacles and the pin's places.
fn Problem.loop_free_in_limited_tries(self, edit budget: Budget) -> Found fails Spent {
  proved require @legs.size <= 2 and @terrain.has_room()
  claim if succeeds {
    is_found(result.runs, @terrain, @legs) and is_loop_free(result.runs)
  }

  found = if @legs.size == 1 {
    @best_of_each_pair(edit budget)
  } else {
    @search_whole_routes(0, :tries, edit budget) else @wary_route(:wary, edit budget)
  }

  found else {
    (close, bare) = (Settings { ..@settings, manner: :close }, @settings.without_obstacles())
    loose = @legs.map(leg => Leg { ..leg, is_anchored: false })
    runs = (Problem { ..self, settings: close }.search_whole_routes(0, :tries, edit budget)
      else Problem { ..self, legs: loose, settings: bare }.search_whole_routes(0, none, edit budget)
      else never).runs
    Found { runs, cost: @cost_of(runs) }
  }
}

// With no pin, a loop can always be cut out, unless it's on one of the route's own ends. So a wary
// search that knows both ends misses nothing.
fn Problem.best_of_each_pair(self, edit budget: Budget) -> Found? fails Spent {
  claim if succeeds and result is some(found) {
    is_found(found.runs, @terrain, @legs) and is_loop_free(found.runs)
  }

  var best: Found? = none
  for start in @terrain.source.ports() {
    for goal in @terrain.goals() {
      found = @wary_route(:wary_between(start, goal), edit budget) else continue
      if not (best is some(rival) and rival.cost <= found.cost) { best = found }
    }
  }

  best
}

// Returns none unless it finds a route that has no loop, and keeps out of the connector's boxes.
fn Problem.wary_route(self, wariness: Wariness, edit budget: Budget) -> Found? fails Spent {
  proved require if wariness is :wary_between(_, goal) { @terrain.has_goal(goal.point, goal.side) }
  claim if succeeds and result is some(found) {
    is_found(found.runs, @terrain, @legs) and is_loop_free(found.runs)
  }

  wary = Settings { ..@settings, wariness }
  goals: List<Port> = if wariness is :wary_between(_, goal) { [goal] } else { @terrain.goals() }
  var trail = List<Step>()
  last = try explore_legs(@terrain, @legs, wary, goals, edit trail, edit budget)
  runs = route_to(last, trail, @terrain, @legs)
  if last.cost.crossing > 0 or last.cost.toll.loops > 0 or loop_count(runs) > 0 { return none }
  Found { runs, cost: last.cost }
}

// Whether going straight on to this point from the trail's last step makes a loop, or will.
fn is_tangling(trail: [Step], point: Point, wariness: Wariness) -> Bool {
  require trail.size > 0

  last = trail[trail.size - 1]
  segment = Segment { from: last.point, to: point }
  if wariness is :wary_between(start, goal) {
    if last.previous is none and Port { point: last.point, side: last.heading } != start {
      return true
    }

    if point != goal.point and segment.meets(Segment { from: goal.point, to: goal.point }) {
      return true
    }
  }

  // The last step ends where the segment begins, so it's the ones before that which count.
  var at = last.previous else return false
  while trail.get(at) is some(step) and step.previous is some(before) and before < at {
    if segment.meets(Segment { from: trail[before].point, to: step.point }) { return true }
    at = before
  }

  false
}
