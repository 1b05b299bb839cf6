// What each piece of work costs a call's budget, in units of at most about a nanosecond.
//
// They decide where a search runs out, and so which route a crowded connector gets. Changing one
// changes answers, so leave them alone unless test/crowds.sh finds a call that's too slow.
//
// To measure one again, divide the time that its work takes by the units that it's charged:
// 1. `stet profile bench/crowds.stet` gives that run's time, and each function's share of it.
// 2. Put `trace(count * price)` beside the `budget.spend(count, price)` that uses it, build and run
//    the same program, and add up what that prints.
// For `track`, that was 9.6 s for 11.3 billion units. If a unit takes well over a nanosecond, raise
// the part of the price that's large in the slow layout.

import ./budget { Work }

// Clearing one slot of a leg's grid, in Search.new.
internal const slot: Work = 30

// Going on from one step, in Search.explore. It looks through the grid's lines and along a track,
// and a wary search also goes back over the route so far.
internal fn step(columns: Size, rows: Size, most_on_a_track: Size, is_wary: Bool) -> Work {
  lines = columns + rows
  500 + 5 * most_on_a_track + (if is_wary { 5 * lines } else { lines / 2 })
}

// Trying one more segment of a whole route, in Untangling.extend, which looks through the trail.
internal fn whole_route_try(trail_size: Size) -> Work { 20_000 + 2 * trail_size }

// Going over one of the diagram's obstacles for one leg's search, in Detour.settings_knowing.
internal const obstacle: Work = 100

// Comparing one box with each neighbor and pin, to make its zone, in Surroundings.new.
internal fn zone(neighbors: Size, pins: Size) -> Work { 4 * (neighbors + pins) }

// Keeping one of a zone's gaps and comparing it with each pin, also in Surroundings.new.
internal fn gap(pins: Size) -> Work { 60 + 2 * pins }

// Finding what lies along one line, in Surroundings.track, which looks at every zone and gap.
internal fn track(zones: Size, gaps: Size, narrows: Size) -> Work {
  1000 + 20 * zones + 5 * (gaps + narrows)
}

// Keeping one of the things that it found.
internal const track_item: Work = 50
