// Ranks routes that are already known, by the costs that the search uses.

part of router

// Whether a new route ranks higher than the present one, whose segments were its guides. The search
// alone can't say, since it may return any of the routes that tie.
internal fn ranks_higher(
  new: [Run],
  present: [Run],
  source: End,
  target: End,
  obstacles: Obstacles,
  margin: Margin,
  edit budget: Budget,
) -> Bool {
  require new.size > 0 and present.size > 0
  claim never panics except [too_large]

  guides = present.map(Guide.of)
  terrain = terrain_for(source, target, guides, margin)
  legs = legs_for(terrain, guides, obstacles)
  budget.allow(:comparing)
  settings = settings_to_measure(new, present, terrain, legs, obstacles, edit budget) catch _ {
    return count_hits(new, obstacles.boxes) < count_hits(present, obstacles.boxes)
  }

  problem = Problem { terrain, legs, settings }
  if is_no_real_gain(new, present, problem, obstacles) { return false }
  if problem.rank_of(new) < problem.rank_of(present) { return true }

  // The new route may have been given more room, to avoid a loop.
  more_room = terrain.with_room_to_untangle()
  roomy = Problem { ..problem, terrain: more_room }
  can_avoid_loops(source, target) and roomy.rank_of(new) < roomy.rank_of(present)
}

// Among obstacles, the ranking alone would let a new route spoil one that has no loop, and no more
// bends or hits.
fn is_no_real_gain(new: [Run], present: [Run], problem: Problem, obstacles: Obstacles) -> Bool {
  require new.size > 0 and present.size > 0

  Problem { terrain, legs, settings } = problem
  if not settings.knows_obstacles()
      or new.size < present.size
      or count_hits(new, obstacles.boxes) < count_hits(present, obstacles.boxes)
      or loop_count(present) > 0 {
    return false
  }

  // The search for a way to stay has limits, so it may have missed that the present route is one.
  if distance_from_places(new, legs) > 0 { return true }

  // Extra lines run between the present lines, so a hook inside a margin would shrink on every
  // reroute.
  moved = new.map(run => run.line()).filter(line => not present.any(run => run.line() == line))
  has_only_extra_lines = not moved.is_empty() and not moved.any(line => {
    terrain.lines.has(line) or settings.legs.any(leg => leg.surroundings?.has_way(line) else false)
  })

  has_only_extra_lines and problem.cost_of(new).toll >= problem.cost_of(present).toll
}

// Gives each leg the surroundings that it needs to measure these two routes.
fn settings_to_measure(
  a: [Run],
  b: [Run],
  terrain: Terrain,
  legs: [Leg],
  obstacles: Obstacles,
  edit budget: Budget,
) -> Settings fails Spent {
  proved require are_legs(legs)

  // The middle of a gap may be a whole margin from the obstacle that it's shared with.
  var detour = Detour(terrain, legs, obstacles)
  for runs in [a, b] { _ = detour.notice_within(runs, terrain.margin) }
  var settings = Settings { legs: List.filled(legs.size, plain_leg) }
  for n in 0..legs.size {
    (known, _) = detour.boxes_of(n, detour.known[n])
    var around = detour.surroundings_of(known, edit budget) else continue
    around.survey((a + b).map(run => run.line()), edit budget)
    settings.legs[n].surroundings = around
  }

  settings
}
