// Whether a reroute for new obstacles should replace the present route.

part of router

// It should if it ranks higher, unless one of two vetoes applies. The search alone can't say, since
// it may return any of the routes that tie. The present route's segments were the new one's guides.
internal fn should_replace(
  new: [Run],
  present: [Run],
  source: End,
  target: End,
  obstacles: Obstacles,
  margin: Margin,
  edit budget: Budget,
) -> Bool {
  require new.size > 0 and present.size > 0
  claim never panics except [too_large]

  guides = present.map(Guide.of)
  terrain = terrain_for(source, target, guides, margin)
  legs = legs_for(terrain, guides, obstacles)
  budget.allow(:comparing)
  settings = settings_to_measure(new, present, terrain, legs, obstacles, edit budget) catch _ {
    return count_hits(new, obstacles.boxes) < count_hits(present, obstacles.boxes)
  }

  problem = Problem { terrain, legs, settings }
  if settings.knows_obstacles() and not has_plain_gain(new, present, obstacles) {
    if leaves_a_place(new, legs) or problem.only_creeps(new, present) { return false }
  }

  if problem.rank_of(new) < problem.rank_of(present) { return true }

  // The new route may have been given more room, to avoid a loop.
  more_room = terrain.with_room_to_untangle()
  roomy = Problem { ..problem, terrain: more_room }
  can_avoid_loops(source, target) and roomy.rank_of(new) < roomy.rank_of(present)
}

// Neither veto applies to a route that has fewer bends or hits, or replaces one with a loop.
fn has_plain_gain(new: [Run], present: [Run], obstacles: Obstacles) -> Bool {
  new.size < present.size
    or count_hits(new, obstacles.boxes) < count_hits(present, obstacles.boxes)
    or loop_count(present) > 0
}

// The search for a way to stay has limits, so it may have missed that the present route is one.
fn leaves_a_place(new: [Run], legs: [Leg]) -> Bool { distance_from_places(new, legs) > 0 }

// Whether a route only moves segments onto extra lines, and saves no toll by that. Those lines run
// between the present ones, so a hook inside a margin would shrink on every reroute.
fn Problem.only_creeps(self, new: [Run], present: [Run]) -> Bool {
  require new.size > 0 and present.size > 0

  moved = new.map(run => run.line()).filter(line => not present.any(run => run.line() == line))
  not moved.is_empty()
    and moved.all(line => @is_extra(line))
    and @cost_of(new).toll >= @cost_of(present).toll
}

// Whether neither the connector's own boxes nor any obstacle gives this line.
fn Problem.is_extra(self, line: Line) -> Bool {
  not @terrain.lines.has(line)
    and not @settings.legs.any(leg => leg.surroundings?.has_way(line) else false)
}

// Gives each leg the surroundings that it needs to measure these two routes.
fn settings_to_measure(
  a: [Run],
  b: [Run],
  terrain: Terrain,
  legs: [Leg],
  obstacles: Obstacles,
  edit budget: Budget,
) -> Settings fails Spent {
  proved require are_legs(legs)

  // The middle of a gap may be a whole margin from the obstacle that it's shared with.
  var detour = Detour(terrain, legs, obstacles)
  for runs in [a, b] { _ = detour.notice_within(runs, terrain.margin) }
  var settings = Settings { legs: List.filled(legs.size, plain_leg) }
  for n in 0..legs.size {
    (known, _) = detour.boxes_of(n, detour.known[n])
    var around = detour.surroundings_of(known, edit budget) else continue
    around.survey((a + b).map(run => run.line()), edit budget)
    settings.legs[n].surroundings = around
  }

  settings
}
