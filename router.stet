// Finds the best route between two ends. This file has the order of the passes, and each search has
// a file in router/. The searches share ranking.stet, costs.stet, settings.stet and grid.stet
// there.
//
// `find` splits the guides into legs, one for each hand-placed segment, or pin. It first makes the
// plain route, which ignores the obstacles and has no budget:
// 1. It finds the cheapest route, whatever loops that has (search.stet).
// 2. If there's a loop, it searches whole routes for a better one (untangling.stet). A connector
//    from a box to itself does that from each side (one_box.stet). With one pin at most, where that
//    search could take too long, a wary one stands in for it (wary.stet).
// 3. If a pin has left its place, it repeats 1 and 2 with a charge for that.
//
// That's the answer unless it comes near an obstacle. Otherwise it goes on:
// 4. It repeats 1 to 3, with more of the obstacles each time, until it meets no new one
//    (detours.stet).
// 5. If the budget runs out first, and the route so far has hits, it repeats 4 with quicker
//    searches that run close to boxes.
// 6. If there are still hits then, and no pins, it takes any way round (last_resort.stet).
// 7. If a pin has left its place, it searches again with that one anchored (staying.stet).
//
// When only the obstacles have changed, comparing.stet then says whether to take the new route.

part router/comparing
part router/costs
part router/detours
part router/grid
part router/one_box
part router/ranking
part router/search
part router/settings
part router/staying
part router/untangling
part router/wary
part proofs/hope
part proofs/reach
part proofs/tails
part proofs/tour
part proofs/trail

import ./budget { Budget, Spent, Work }
import ./ends { End, Port, can_keep_out, share_a_box }
import ./geometry { Area, Axis, Coordinate, Length, Line, Point, Rect, Side, Span, everywhere }
import ./guides {
  Extent, Guide, Leg, Pin, are_legs, begins_leg, distance_from_places, distances_from_places,
  ends_at_a_corner, has_pin, legs_of, united,
}
import ./last_resort { way_round }
import ./obstacles { Obstacles, count_hits }
import ./path { Segment, are_disjoint, keeps_out }
import ./prices
import ./route {
  Run, can_avoid_loops, has_placed, has_two_ends, is_chain, is_loop_free, joins, passes_loop_check,
  loop_count, obeys_loop_rule, runs_through_a_box, stays_out,
}
import ./surroundings { Allowance, Manner, Surroundings, Track, takes_toll }
import ./terrain {
  Margin, Terrain, each_end_has_an_exit, ends_can_keep_out, longest_course, low_side,
  one_pin_has_a_course, rim_has_an_exit, ring_is_free,
}
import ./totals { Count, counted, plus, too_large }

// Returns the best route that runs along each hand-placed guide in turn. Among routes that are
// equally tidy, it prefers the one that keeps most of the other guides.
internal fn find(
  source: End,
  target: End,
  guides: [Guide],
  obstacles: Obstacles,
  margin: Margin,
  edit budget: Budget,
) -> List<Run> {
  claim never panics except [too_large]
  claim joins(result, source, target) and stays_out(result, source, target)
  claim obeys_loop_rule(result, source, target)
  claim every guide in guides {
    if guide.is_hand_placed() { has_placed(result, guide.line) }
  }

  terrain = terrain_for(source, target, guides, margin)
  legs = legs_for(terrain, guides, obstacles)
  round_obstacles(plain_route(terrain, legs), terrain, legs, obstacles, edit budget)
}

// Runs passes 1 to 3, for the best route if there were no obstacles. That's always needed, so it
// has no limit.
fn plain_route(terrain: Terrain, legs: [Leg]) -> Found {
  proved require are_legs(legs)
  claim is_untangled(result.runs, terrain, legs)

  var budget = Budget.unlimited()
  problem = Problem { terrain, legs, settings: Settings {} }

  // This budget can only run out if the work overflows an Int, like any other total that's too
  // large.
  problem.with_loops_and_places_mended(problem.cheapest_route(edit budget), edit budget) catch _ {
    too_large()
  }
}

// Passes 2 and 3 make up for the two things that the search for the cheapest route can't see.
fn Problem.with_loops_and_places_mended(self, take cheapest: Found, edit budget: Budget) -> Found
    fails Spent {
  proved require is_found(cheapest.runs, @terrain, @legs)
  claim if succeeds { is_untangled(result.runs, @terrain, @legs) }

  @with_pins_nearer_their_places(@with_loops_avoided(cheapest, edit budget), edit budget)
}

// Returns the same route, unless it has a loop or both ends on one point, and there's a way to
// avoid that.
fn Problem.with_loops_avoided(self, take found: Found, edit budget: Budget) -> Found fails Spent {
  proved require is_found(found.runs, @terrain, @legs)
  claim if succeeds { is_untangled(result.runs, @terrain, @legs) }

  (source, target) = (@terrain.source, @terrain.target)
  if not can_avoid_loops(source, target) { return found }
  is_closed = found.runs[0].segment.from == found.runs[found.runs.size - 1].segment.to
  if not is_closed and loops_to_avoid(found.runs, @legs) == 0 { return found }
  terrain = @terrain.with_room_to_untangle()
  roomy = Problem { ..self, terrain }
  if source.box == target.box { return roomy.best_of_each_side(edit budget) }
  roomy.route_with_fewer_loops(found, edit budget) else found
}

// Replaces a route that has strayed from its hand-placed segments' places, if a nearer one costs
// nothing but length.
//
// The first search doesn't count that distance, since a new cost would reorder routes that tie, and
// change some that are already in place. It also shows how few bends and loops there can be.
fn Problem.with_pins_nearer_their_places(self, take first: Found, edit budget: Budget) -> Found
    fails Spent {
  proved require is_untangled(first.runs, @terrain, @legs)
  claim if succeeds { is_untangled(result.runs, @terrain, @legs) }

  if distance_from_places(first.runs, @legs) == 0 { return first }
  settings = Settings { ..@settings, is_tethered: true }
  second = Problem { ..self, settings }.cheapest_avoiding_loops(edit budget)
  if second.is_nearer_for_free(first, @legs) { second } else { first }
}

// Returns the cheapest route, unless it has a loop that there's room to avoid.
fn Problem.cheapest_avoiding_loops(self, edit budget: Budget) -> Found fails Spent {
  claim if succeeds { is_untangled(result.runs, @terrain, @legs) }

  @with_loops_avoided(@cheapest_route(edit budget), edit budget)
}

// Runs passes 4 to 7 on the plain route, if it comes near any obstacle.
fn round_obstacles(
  take plain: Found,
  terrain: Terrain,
  legs: [Leg],
  obstacles: Obstacles,
  edit budget: Budget,
) -> List<Run> {
  proved require are_legs(legs) and is_untangled(plain.runs, terrain, legs)
  claim is_sound(result, terrain, legs)

  if obstacles.boxes.is_empty() { return plain.runs }
  var detour = Detour(terrain, legs, obstacles)
  if not detour.notice_within(plain.runs, terrain.margin - 1) { return plain.runs }
  var best = plain
  budget.allow(:best_route)
  runs = {
    detour.improve(edit best, edit budget)
    best.runs
  } catch _ {
    in_a_hurry(best.runs, terrain, legs, obstacles, edit budget)
  }

  with_strays_brought_back(runs, terrain, legs, obstacles, edit budget)
}

// When the best route would take too long to find, passes 5 and 6 only try to hit fewer obstacles.
fn in_a_hurry(
  take so_far: List<Run>,
  terrain: Terrain,
  legs: [Leg],
  obstacles: Obstacles,
  edit budget: Budget,
) -> List<Run> {
  proved require are_legs(legs) and is_sound(so_far, terrain, legs)
  claim is_sound(result, terrain, legs)

  var best = so_far
  for manner in [Manner.close, :tight] {
    hits = count_hits(best, obstacles.boxes)
    if hits == 0 { return best }
    budget.allow(:quicker_route)
    var detour = Detour(terrain, legs, obstacles, Settings { manner })
    rival = detour.search_and_learn(edit budget) catch _ { continue }
    if count_hits(rival.runs, obstacles.boxes) < hits { best = rival.runs }
  }

  if legs.size > 1 or count_hits(best, obstacles.boxes) == 0 { return best }
  (source, target) = (terrain.source, terrain.target)
  is_buried = runs_through_a_box(best, source.box, target.box)
  way_round(source, target, obstacles.boxes, may_cross: is_buried) else best
}

fn terrain_for(source: End, target: End, guides: [Guide], margin: Margin) -> Terrain {
  claim result.source == source and result.target == target

  var terrain = Terrain(source, target, margin)
  for guide in guides {
    if not guide.is_hand_placed() { continue }
    terrain.make_room_for(guide.line)
    terrain.open_gap_for(guide.line)
  }

  terrain
}

// Hand-placed segments on one line join into one, unless a box is between them.
fn legs_for(terrain: Terrain, guides: [Guide], obstacles: Obstacles) -> List<Leg> {
  claim are_legs(result)
  claim every guide in guides {
    if guide.is_hand_placed() { has_pin(result, guide.line) }
  }

  legs_of(united(guides, (line, span) => {
    terrain.own_boxes().any(box => line.area(span).meets(box.area()))
      or obstacles.block(line, span, terrain.margin)
  }))
}
