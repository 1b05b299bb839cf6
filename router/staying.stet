// Keeps hand-placed segments from leaving their places for the sake of an obstacle's margin.
//
// The ranking puts margins before bends, and bends before places, so no one search can say "only if
// that takes no more bends". This takes the best route's bends as a limit, and searches again with
// the segment anchored to its place.

part of router

// Brings back each hand-placed segment that it can, in order from the source.
fn with_strays_brought_back(
  take first: List<Run>,
  terrain: Terrain,
  legs: [Leg],
  obstacles: Obstacles,
  edit budget: Budget,
) -> List<Run> {
  proved require are_legs(legs) and is_sound(first, terrain, legs)
  claim is_sound(result, terrain, legs)

  var best = first, distances = distances_from_places(best, legs)
  if distances.all(distance => distance == 0) { return best }
  bounds = Bounds.of(best, terrain, legs, obstacles)
  budget.allow(:staying)
  for stray in 1..legs.size {
    invariant distances.size == legs.size and is_sound(best, terrain, legs)

    if distances[stray] == 0 { continue }

    // Those that are at their places stay there.
    anchored = List.filled_by(legs.size, n => Leg {
      ..legs[n],
      is_anchored: legs[n].is_anchored or n == stray or distances[n] == 0,
    })

    bring_back(edit best, stray, bounds, terrain, anchored, obstacles, edit budget) catch _ {
      break
    }

    distances = distances_from_places(best, legs)
  }

  best
}

// Replaces a route with one that keeps every anchored pin at its place, and comes no closer to
// boxes than it has to.
fn bring_back(
  edit best: List<Run>,
  stray: Size,
  bounds: Bounds,
  terrain: Terrain,
  legs: [Leg],
  obstacles: Obstacles,
  edit budget: Budget,
) fails Spent {
  proved require are_legs(legs) and is_sound(best, terrain, legs)
  claim is_sound(best, terrain, legs)

  // Keeping the margins takes the most work, so it's only tried once there's some way to stay.
  half = max(1, terrain.margin / 2)
  var close = Detour(terrain, legs, obstacles, settings_for_staying(:close, legs, stray, [half]))
  var tight = Detour(terrain, legs, obstacles, settings_for_staying(:tight, legs, stray, [half, 1]))
  best =
    close.route_within(bounds, edit budget) else tight.route_within(bounds, edit budget) else return
  var spacious = Detour(terrain, legs, obstacles, Settings { is_tethered: true })
  if spacious.route_within(bounds, edit budget) is some(runs) { best = runs }
}

// These have extra lines across one leg's pin, at these distances from the ends of its place. In a
// gap, a route needs one to get to the pin and another to leave it.
fn settings_for_staying(
  manner: Manner,
  legs: [Leg],
  number: Size,
  distances: [Length],
) -> Settings {
  var settings = Settings { manner, is_tethered: true }
  Pin { line, extent } = legs.get(number)?.pin else return settings
  stops = [extent.place().low, extent.place().high].flat_map(end => {
    distances.flat_map(by => [end - by, end + by]).filter_map(at => Coordinate.of(at))
  })

  settings.legs.grow_to(legs.size, plain_leg)
  for n in max(0, number - 1)..=number {
    settings.legs[n].extra_lines = stops.map(at => Line { axis: line.axis.other(), at })
  }

  settings
}

// Returns the best route that's within these bounds, if the search finds one.
fn Detour.route_within(edit self, bounds: Bounds, edit budget: Budget) -> List<Run>? fails Spent {
  claim @continues(old self)
  claim if succeeds and result is some(runs) { is_sound(runs, @terrain, @legs) }

  loop {
    decreases @left_to_learn()

    settings = @settings_knowing(@known, edit budget)
    var found = Problem { terrain: @terrain, legs: @legs, settings }.cheapest_route(edit budget)
    if bounds.rule_out(found.cost) { return none }
    if @learn_from(found) { continue }
    if loop_count(found.runs) > bounds.loops {
      terrain = @terrain.with_room_to_untangle()
      roomy = Problem { terrain, legs: @legs, settings }
      wider = roomy.settings_for_untangling(found, edit budget)
      limit = Limit.tries_and_bounds(bounds)
      found = try Problem { ..roomy, settings: wider }.search_whole_routes(
        bounds.loops,
        limit,
        edit budget,
      )
      if @learn_from(found) { continue }
    }

    is_fit = count_hits(found.runs, @obstacles.boxes) <= bounds.hits
      and passes_loop_check(found.runs, @terrain.source, @terrain.target)
    return if is_fit { found.runs } else { none }
  }
}
