// Which of two routes is better. This is the ranking of NOTES.md, and costs.stet measures a route
// by it.

part of router

// What's wrong with a route. The fields are compared in this order, so that no amount of a later
// one makes up for an earlier one.
type Cost {
  // The length that's inside the connector's own boxes.
  crossing: Int = 0,
  toll: Toll = Toll {},
  // A route that runs close to boxes counts its bends here too, which ranks them before the margin.
  // For any other it's 0.
  close_bends: Count = 0,
  // The length that's inside margins.
  crowding: Int = 0,
  // The number of bends between two hand-placed segments that the route leaves out.
  lost_corners: Count = 0,
  bends: Count = 0,
  // The number of segments on extra or spare lines, which may run close to other segments or a box.
  unusual: Count = 0,
  // How much of the hand-placed segments is cut off. Without this, the shortest route would shrink
  // them to spikes.
  lost_length: Int = 0,
  // How far along their lines they are from their places, where someone may be holding one.
  from_place: Int = 0,
  length: Int = 0,
  // The number of segments that aren't where one was before.
  moved: Count = 0,
  // The length that isn't in the middle of the gap between the boxes.
  off_center: Int = 0,
}

Cost is Ordered

// What a route runs into or misses. The fields are compared in this order, and all before the
// margin.
type Toll {
  // How often it runs into itself. Only a wary search counts this.
  loops: Count = 0,
  // How many places of anchored pins it doesn't touch.
  strays: Count = 0,
  // The length that's inside obstacles, or on their outlines.
  inside: Int = 0,
  // How often it runs into them. That may take no length, as when an obstacle has no thickness.
  entries: Count = 0,
  // How many gaps of less than one margin it uses. They're free to a route that runs close to
  // boxes.
  squeezes: Count = 0,
}

Toll is Ordered

// Whether it's worse in anything up to the bends. Making room to untangle can lower the crowding,
// and that mustn't pay for a bend.
fn Cost.exceeds(self, limit: Cost) -> Bool {
  @crossing > limit.crossing
    or @toll > limit.toll
    or @crowding > limit.crowding
    or @lost_corners > limit.lost_corners
    or @bends > limit.bends
}

// The cost of a route after one part of it is exchanged for another.
fn Cost.exchanged(self, given: Cost, taken: Cost) -> Cost {
  Cost {
    crossing: exchanged(@crossing, given.crossing, taken.crossing),
    toll: Toll {
      loops: counted(@toll.loops, Int(taken.toll.loops) - given.toll.loops),
      strays: counted(@toll.strays, Int(taken.toll.strays) - given.toll.strays),
      inside: exchanged(@toll.inside, given.toll.inside, taken.toll.inside),
      entries: counted(@toll.entries, Int(taken.toll.entries) - given.toll.entries),
      squeezes: counted(@toll.squeezes, Int(taken.toll.squeezes) - given.toll.squeezes),
    },
    close_bends: counted(@close_bends, Int(taken.close_bends) - given.close_bends),
    crowding: exchanged(@crowding, given.crowding, taken.crowding),
    lost_corners: counted(@lost_corners, Int(taken.lost_corners) - given.lost_corners),
    bends: counted(@bends, Int(taken.bends) - given.bends),
    unusual: counted(@unusual, Int(taken.unusual) - given.unusual),
    lost_length: exchanged(@lost_length, given.lost_length, taken.lost_length),
    from_place: exchanged(@from_place, given.from_place, taken.from_place),
    length: exchanged(@length, given.length, taken.length),
    moved: counted(@moved, Int(taken.moved) - given.moved),
    off_center: exchanged(@off_center, given.off_center, taken.off_center),
  }
}

fn exchanged(total: Int, given: Int, taken: Int) -> Int {
  plus(total.checked_sub(given) else too_large(), taken)
}

// A whole route, and what's wrong with it.
type Found { runs: List<Run>, cost: Cost }

// How whole routes compare. It's their cost, but with the fewest loops just after the fewest bends.
type Rank {
  crossing: Int,
  toll: Toll,
  close_bends: Count,
  crowding: Int,
  lost_corners: Count,
  bends: Count,
  loops: Size,
  rest: Cost,
}

Rank is Ordered

fn Cost.rank(self, loops: Size) -> Rank {
  Rank {
    crossing: @crossing,
    toll: @toll,
    close_bends: @close_bends,
    crowding: @crowding,
    lost_corners: @lost_corners,
    bends: @bends,
    loops,
    rest: self,
  }
}

fn Found.rank(self) -> Rank { @cost.rank(loop_count(@runs)) }

// Ranks a route that's already known. Its loops only count where there's room to avoid them.
fn Problem.rank_of(self, runs: [Run]) -> Rank {
  require runs.size > 0

  loops = if can_avoid_loops(@terrain.source, @terrain.target) { loop_count(runs) } else { 0 }
  @cost_of(runs).rank(loops)
}

// Whether it's nearer to the hand-placed segments' places than the other route, and pays for that
// with no toll, bend, unusual segment or loop.
fn Found.is_nearer_for_free(self, other: Found, legs: [Leg]) -> Bool {
  distance_from_places(@runs, legs) < distance_from_places(other.runs, legs)
    and @cost.toll <= other.cost.toll
    and @cost.bends <= other.cost.bends
    and @cost.unusual <= other.cost.unusual
    and loop_count(@runs) <= loop_count(other.runs)
}

// What a route that's brought back to a place mustn't be worse in.
type Bounds { crossing: Int, bends: Count, hits: Size, loops: Size }

fn Bounds.of(runs: [Run], terrain: Terrain, legs: [Leg], obstacles: Obstacles) -> Bounds {
  require runs.size > 0
  proved require are_legs(legs)

  Cost { crossing, bends, .. } = Problem { terrain, legs, settings: Settings {} }.cost_of(runs)
  Bounds { crossing, bends, hits: count_hits(runs, obstacles.boxes), loops: loop_count(runs) }
}

// Whether a route with this cost leaves an anchored pin's place, or is sure to be out of bounds. A
// cost only says whether there's a hit, so their number has to be checked on the whole route, as do
// the loops.
fn Bounds.rule_out(self, cost: Cost) -> Bool {
  Toll { strays, inside, entries, .. } = cost.toll
  strays_or_hits = if @hits == 0 { (strays, inside, entries) > (0, 0, 0) } else { strays > 0 }
  cost.crossing > @crossing or strays_or_hits or cost.bends > @bends
}
