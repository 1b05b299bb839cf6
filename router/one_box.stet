// Routes a connector from a box to itself, whose ends have to be on different points.
//
// Where the target may be depends on where the route began, and a search only keeps the cheapest
// way to each slot. So each of the source's sides gets a search of its own.

part of router

// Returns the best route that has two different ends.
fn Problem.best_of_each_side(self, edit budget: Budget) -> Found fails Spent {
  proved require share_a_box(@terrain.source, @terrain.target) and @terrain.has_room()
  claim if succeeds { is_untangled(result.runs, @terrain, @legs) }

  var choices = List<(Terrain, Found)>()
  for done, each in @terrain.by_source_side() {
    invariant choices.size == done and every (side, found) in choices {
      side.is_one_side_of(@terrain) and is_found(found.runs, side, @legs)
    }

    choices.push((each, Problem { ..self, terrain: each }.cheapest_route(edit budget)))
  }

  var best: Found? = none
  for done, (each, cheapest) in choices.sorted_by(((_, found)) => found.cost) {
    invariant if best is some(found) {
      is_untangled(found.runs, @terrain, @legs)
    } else {
      done == 0
    }

    // Untangling takes time, and doesn't make a route cheaper.
    if best is some(rival) and rival.rank() <= cheapest.cost.rank(loops: 0) { break }
    found =
      Problem { ..self, terrain: each }.route_with_fewer_loops(cheapest, edit budget) else cheapest
    proof one_side_is_enough(found.runs, each, @terrain, @legs)
    if not (best is some(rival) and rival.rank() <= found.rank()) { best = found }
  }

  best else never
}
