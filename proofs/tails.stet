// What holds of each tail that the untangling makes.

part of router

spec fn has_same_pins(a: [Leg], b: [Leg]) -> Bool {
  a.size == b.size and every i in 0..a.size {
    a[i].pin == b[i].pin and a[i].lines.first() == b[i].lines.first()
  }
}

// The search has only changed what it has found.
spec fn Untangling.continues(self, before: Untangling) -> Bool {
  identical(@terrain, before.terrain)
    and identical(@legs, before.legs)
    and identical(@trail, before.trail)
    and @max_loops == before.max_loops
    and @limit == before.limit
}

spec fn Untangling.is_linked(self) -> Bool {
  is_trail(@trail, @terrain, @legs)
    and (every i, tail in @tried { @has_tail(tail, i) })
    and every tail in @queue.items() { @has_tail(tail, @tried.size) }
}

spec fn Untangling.runs_at(self, place: Size?) -> [Run] {
  if place is some(i) and i < @tried.size { @tried[i].runs } else { [] }
}

// The tail is the end of a route, and the rest of it is among the first `count` that were tried.
spec fn Untangling.has_tail(self, tail: Tail, count: Int) -> Bool {
  (if tail.rest is some(i) { i < count } else { true })
    and tail.runs == [tail.run] + @runs_at(tail.rest)
    and tail.loops <= @max_loops
    and (tail.loops > 0 or is_loop_free(tail.runs))
    and is_whole_tail(tail, @trail, @terrain, @legs)
}

spec fn is_whole_tail(tail: Tail, trail: [Step], terrain: Terrain, legs: [Leg]) -> Bool {
  tail.corner < trail.size
    and trail[tail.corner].leg < legs.size
    and is_tail(tail.runs, trail[tail.corner], terrain, legs)
    and trail[tail.corner].may_turn(tail.run.segment.heading(), legs[trail[tail.corner].leg])
}

// `way` turns at this corner of a leg, and goes straight in to `entry`.
spec fn is_way(corner: Size, way: Step, entry: Port, leg: Int, trail: [Step], legs: [Leg]) -> Bool {
  corner < trail.size
    and trail[corner].leg == leg
    and leg < legs.size
    and entry.faces(trail[corner].point)
    and trail[corner].may_turn(entry.side.opposite(), legs[leg])
    and way.point == entry.point
    and way.heading == entry.side.opposite()
    and way.is_on_pin == (legs[leg].pin?.line == entry.line())
}

// `way` leads to the target, or else to the start of the tail at `rest`.
spec fn Untangling.may_offer(self, corner: Size, way: Step, rest: Size?) -> Bool {
  entry = Port { point: way.point, side: way.heading.opposite() }
  match rest {
    none => @terrain.target.has_port(entry.point, entry.side)
      and is_way(corner, way, entry, @legs.size - 1, @trail, @legs)
    some(i) => i < @tried.size
      and @tried[i].corner < @trail.size
      and leads_to(way, @trail[@tried[i].corner])
      and is_way(corner, way, entry, @trail[@tried[i].corner].made_in(), @trail, @legs)
  }
}

spec fn leads_to(way: Step, step: Step) -> Bool {
  step.previous is not none and way.point == step.point and way.heading == step.heading
}
