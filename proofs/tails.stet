// What holds of each tail that the untangling makes.

part of router

// The search has only changed what it has found.
spec fn Untangling.continues(self, before: Untangling) -> Bool {
  identical(@terrain, before.terrain)
    and identical(@legs, before.legs)
    and identical(@trail, before.trail)
    and @max_loops == before.max_loops
    and @limit == before.limit
}

spec fn Untangling.is_linked(self) -> Bool {
  is_trail(@trail, @terrain, @legs)
    and (every i, tail in @tried { @has_tail(tail, i) })
    and every tail in @queue.items() { @has_tail(tail, @tried.size) }
}

spec fn Untangling.runs_at(self, index: Size?) -> [Run] {
  if index is some(i) and i < @tried.size { @tried[i].runs } else { [] }
}

// The tail is the end of a route, and the rest of it is among the first `count` that were tried.
spec fn Untangling.has_tail(self, tail: Tail, count: Int) -> Bool {
  (if tail.rest is some(i) { i < count } else { true })
    and tail.runs == [tail.run] + @runs_at(tail.rest)
    and tail.loops <= @max_loops
    and (tail.loops > 0 or is_loop_free(tail.runs))
    and is_whole_tail(tail, @trail, @terrain, @legs)
}

spec fn is_whole_tail(tail: Tail, trail: [Step], terrain: Terrain, legs: [Leg]) -> Bool {
  tail.corner < trail.size
    and trail[tail.corner].leg < legs.size
    and (every run in tail.runs {
      keeps_out(run.segment, terrain.source.box, terrain.target.box)
    })
    and is_tail(tail.runs, trail[tail.corner], terrain, legs)
    and trail[tail.corner].may_turn(tail.run.segment.heading(), legs[trail[tail.corner].leg])
}

// `way` turns at this corner of a leg, and goes straight in to `entry`.
spec fn is_way(corner: Size, way: Step, entry: Port, leg: Int, trail: [Step], legs: [Leg]) -> Bool {
  corner < trail.size
    and trail[corner].leg == leg
    and leg < legs.size
    and entry.faces(trail[corner].point)
    and trail[corner].may_turn(entry.side.opposite(), legs[leg])
    and way.point == entry.point
    and way.heading == entry.side.opposite()
    and way.is_on_pin == (legs[leg].pin?.line == entry.line())
}

// `way` leads to the target, or else to the start of the tail at `rest`.
spec fn Untangling.may_offer(self, corner: Size, way: Step, rest: Size?) -> Bool {
  entry = Port { point: way.point, side: way.heading.opposite() }
  match rest {
    none => @terrain.has_goal(entry.point, entry.side)
      and is_way(corner, way, entry, @legs.size - 1, @trail, @legs)
    some(i) => i < @tried.size
      and @tried[i].corner < @trail.size
      and leads_to(way, @trail[@tried[i].corner])
      and is_way(corner, way, entry, @trail[@tried[i].corner].made_in(), @trail, @legs)
  }
}

spec fn leads_to(way: Step, step: Step) -> Bool {
  step.previous is not none and way.point == step.point and way.heading == step.heading
}

// With no limit on tries, the search still ends. A tail has only so many ways to grow, and one with
// no loop can only grow so long. This is the most tails that those in the queue could lead to.
spec fn Untangling.tails_to_come(self) -> Int {
  claim result >= 0

  @queue.items().sum(tail => @offspring(tail.runs.size))
}

// The most tails that one of this length could lead to, including itself.
spec fn Untangling.offspring(self, length: Int) -> Int {
  tree_size(@trail.size, point_count() + 1 - length)
}

spec fn tree_size(branches: Int, height: Int) -> Int {
  claim result >= 1

  if height <= 0 or branches <= 0 { 1 } else { 1 + branches * tree_size(branches, height - 1) }
}

spec fn point_count() -> Int { 8_000_000_001 * 8_000_000_001 }

spec fn number_of(point: Point) -> Int {
  (point.x + 4_000_000_000) * 8_000_000_001 + point.y + 4_000_000_000
}

// Each of its runs begins at a different point.
proof fn loop_free_is_finite(runs: [Run]) {
  require is_chain(runs) and is_loop_free(runs)
  claim runs.size <= point_count()

  prove every i in 0..runs.size {
    every j in i + 1..runs.size { runs[i].segment.from != runs[j].segment.from }
  }

  pigeonhole_in_range(runs, run => number_of(run.segment.from), 0, point_count())
}
