// Routes a connector from a box to itself, whose ends have to be on different points.
//
// Where the target may be depends on where the route began, and a search only keeps the cheapest
// way to each slot. So each of the source's sides gets a search of its own.

part of router

// Returns the best route that has two different ends.
fn best_of_each_side(terrain: Terrain, legs: [Leg]) -> Found {
  proved require are_legs(legs) and share_a_box(terrain.source, terrain.target)
  claim is_found(result.runs, terrain, legs) and has_two_ends(result.runs)

  terrain.by_source_side().map(each => cheapest_route(each, legs)).min_by(found => found.cost)
    else never
}
