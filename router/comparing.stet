// Ranks routes that are already known, by the costs that the search uses.

part of router

// Whether a new route ranks higher than the present one, whose segments were its guides. The search
// alone can't say, since it may return any of the routes that tie.
internal fn ranks_higher(
  new: [Run],
  present: [Run],
  source: End,
  target: End,
  obstacles: Obstacles,
  margin: Margin,
  edit budget: Budget,
) -> Bool {
  require new.size > 0 and present.size > 0
  claim never panics except [too_large]

  guides = present.map(Guide.of)
  terrain = terrain_for(source, target, guides, margin)
  budget.allow(100)
  all_legs = legs_along(
    new,
    present,
    terrain,
    legs_for(terrain, guides, obstacles),
    obstacles,
    edit budget,
  ) catch _ {
    return count_hits(new, obstacles.boxes) < count_hits(present, obstacles.boxes)
  }

  if is_no_real_gain(new, present, terrain, all_legs, obstacles) { return false }
  if rank_of(new, terrain, all_legs) < rank_of(present, terrain, all_legs) { return true }

  // The new route may have been given more room, to avoid a loop.
  roomy = terrain.with_room_to_untangle()
  can_avoid_loops(source, target)
    and rank_of(new, roomy, all_legs) < rank_of(present, roomy, all_legs)
}

// Among obstacles, the ranking alone would let a new route spoil one that has no loop, and no more
// bends or hits.
fn is_no_real_gain(
  new: [Run],
  present: [Run],
  terrain: Terrain,
  legs: [Leg],
  obstacles: Obstacles,
) -> Bool {
  require new.size > 0 and present.size > 0 and legs.size > 0

  if legs.all(leg => leg.surroundings is none)
      or new.size < present.size
      or count_hits(new, obstacles.boxes) < count_hits(present, obstacles.boxes)
      or loop_count(present) > 0 {
    return false
  }

  // The search for a way to stay has limits, so it may have missed that the present route is one.
  if distance_from_places(new, legs) > 0 { return true }

  // Extra lines run between the present lines, so a hook inside a margin would shrink on every
  // reroute.
  moved = new.map(run => run.line()).filter(line => not present.any(run => run.line() == line))
  has_only_extra_lines = not moved.is_empty() and not moved.any(line => {
    terrain.lines.has(line) or legs.any(leg => leg.surroundings?.has_way(line) else false)
  })

  has_only_extra_lines and cost_of(new, terrain, legs).toll >= cost_of(present, terrain, legs).toll
}

// Gives each leg the surroundings that it needs to measure these two routes.
fn legs_along(
  a: [Run],
  b: [Run],
  terrain: Terrain,
  legs: [Leg],
  obstacles: Obstacles,
  edit budget: Budget,
) -> List<Leg> fails Spent {
  proved require are_legs(legs)
  claim if succeeds { result.size == legs.size }

  // The middle of a gap may be a whole margin from the obstacle that it's shared with.
  var detour = Detour(terrain, legs, obstacles)
  for runs in [a, b] { _ = detour.notice_within(runs, terrain.margin) }
  var all_legs = copy legs
  for n, edit leg in all_legs {
    var known = List<Rect>()
    for i, box in obstacles.boxes {
      if detour.known[n][i] { known.push(box) }
    }

    if known.is_empty() { continue }
    var around = Surroundings(terrain, known, obstacles, false, edit budget)
    for runs in [a, b] { around.survey(runs.map(run => run.line()), edit budget) }
    leg.surroundings = around
  }

  all_legs
}
