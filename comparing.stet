// Ranks routes that are already known, by the costs that the search uses.

part of router

// Whether a new route ranks higher than the present one, whose segments were its guides. The search
// alone can't say, since it may return any of the routes that tie.
internal fn ranks_higher(
  new: [Run],
  present: [Run],
  source: End,
  target: End,
  obstacles: Obstacles,
  margin: Margin,
  edit budget: Budget,
) -> Bool {
  require new.size > 0 and present.size > 0
  claim never panics except [too_large]

  guides = present.map(Guide.of)
  terrain = terrain_for(source, target, guides, margin)
  budget.allow(100)
  all_legs = legs_along(
    new,
    present,
    terrain,
    legs_for(terrain, guides, obstacles),
    obstacles,
    edit budget,
  ) catch _ {
    return count_hits(new, obstacles.boxes) < count_hits(present, obstacles.boxes)
  }

  // The search for a way to stay has limits, so it may have missed that the present route is one.
  if all_legs.any(leg => leg.surroundings is not none)
      and distance_from_places(new, all_legs) > 0
      and present.size <= new.size
      and count_hits(present, obstacles.boxes) <= count_hits(new, obstacles.boxes)
      and loop_count(present) == 0 {
    return false
  }

  if rank_of(new, terrain, all_legs) < rank_of(present, terrain, all_legs) { return true }

  // The new route may have been given more room, to avoid a loop.
  roomy = terrain.with_room_to_untangle()
  can_avoid_loops(source, target)
    and rank_of(new, roomy, all_legs) < rank_of(present, roomy, all_legs)
}

// Gives each leg the surroundings that it needs to measure these two routes.
fn legs_along(
  a: [Run],
  b: [Run],
  terrain: Terrain,
  legs: [Leg],
  obstacles: Obstacles,
  edit budget: Budget,
) -> List<Leg> fails Spent {
  proved require are_legs(legs)
  claim if succeeds { result.size == legs.size }

  // The middle of a gap may be a whole margin from the obstacle that it's shared with.
  var detour = Detour(terrain, legs, obstacles)
  for runs in [a, b] { _ = detour.notice_within(runs, terrain.margin) }
  var all_legs = copy legs
  for n, edit leg in all_legs {
    var known = List<Rect>()
    for i, box in obstacles.boxes {
      if detour.known[n][i] { known.push(box) }
    }

    if known.is_empty() { continue }
    var around = Surroundings(terrain, known, obstacles, false, edit budget)
    for runs in [a, b] { around.survey(runs.map(run => run.line()), edit budget) }
    leg.surroundings = around
  }

  all_legs
}

fn rank_of(runs: [Run], terrain: Terrain, legs: [Leg]) -> Rank {
  require runs.size > 0 and legs.size > 0

  found = Found { runs, cost: cost_of(runs, terrain, legs) }
  if can_avoid_loops(terrain.source, terrain.target) {
    found.rank()
  } else {
    found.rank_with(loops: 0)
  }
}

// What a route would have cost the search.
fn cost_of(runs: [Run], terrain: Terrain, legs: [Leg]) -> Cost {
  require runs.size > 0 and legs.size > 0

  var step = Step {
    point: runs[0].segment.from,
    heading: runs[0].segment.heading(),
    is_start: true,
  }

  for run in runs {
    if begins_leg(run, legs, step.leg + 1)
        and arrival(step, legs[step.leg], run.line()) is some(start) {
      step = start
    }

    step = step_to([step], run.segment.heading(), run.segment.to, legs[step.leg], terrain)
  }

  var cost = step.cost
  cost.leave_pin(step, legs[step.leg])
  cost
}
