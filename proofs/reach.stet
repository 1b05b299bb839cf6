// Why a leg's search finds every point that a clear route could get to.

part of router

// The route up to this step keeps out of both boxes, if any route could.
spec fn Step.is_good(self, terrain: Terrain) -> Bool {
  @cost.crossing <= 0 or not can_keep_out(terrain.source, terrain.target)
}

// It has all of the line.
spec fn Grid.has_line(self, line: Line) -> Bool {
  (stops, stretches) = (@stops(line.axis.other()), @stretches(line.axis.other()))
  any i in 0..stops.size { stops[i] == line.at and stretches.get(i) == everywhere }
}

// The crossing and the heading that a slot stands for.
spec fn Grid.point_at(self, slot: Int) -> Point? {
  opaque
  if @xs.is_empty() { return none }
  Point { x: try @xs.get(slot / 4 % @xs.size), y: try @ys.get(slot / 4 / @xs.size) }
}

spec fn heading_at(slot: Int) -> Side { Side.all[slot.floor_mod(4)] }

spec fn Search.has_its_lines(self) -> Bool {
  (every line in @terrain.lines { @grid.has_line(line) })
    and (if @legs.get(@number)?.pin is some(pin) { @grid.has_line(pin.line) } else { true })
    and (if @legs.get(@number + 1)?.pin is some(next) { @grid.has_line(next.line) } else { true })
}

// A good step of this leg has come to the point.
spec fn Search.has_reached(self, trail: [Step], point: Point, heading: Side) -> Bool {
  any step in trail {
    step.leg == @number
      and not step.is_start
      and step.point == point
      and step.heading == heading
      and step.is_good(@terrain)
  }
}

// The same, or such a step is in the queue.
spec fn Search.has_found(self, trail: [Step], point: Point, heading: Side) -> Bool {
  @has_reached(trail, point, heading) or any step in @queue.items() {
    step.point == point and step.heading == heading and step.is_good(@terrain)
  }
}

spec fn Search.has_good_route(self) -> Bool { @best is some(best) and best.is_good(@terrain) }

spec fn Search.has_good_in_queue(self) -> Bool {
  any step in @queue.items() { step.is_good(@terrain) }
}

// Nothing that had been found has been lost.
spec fn Search.has_all_of(self, trail: [Step], before: Search, former: [Step]) -> Bool {
  (@has_good_route() or not before.has_good_route()) and every point: Point {
    every heading: Side {
      if before.has_found(former, point, heading) { @has_found(trail, point, heading) }
    }
  }
}

// The search has only queued ways on from the trail's last step.
spec fn Search.has_only_queued(self, before: Search, trail: [Step]) -> Bool {
  @continues(before)
    and @is_linked_to(trail)
    and @is_in_order(trail)
    and @is_settled == before.is_settled
    and @best == before.best
    and @has_all_of(trail, before, trail)
    and (not @has_good_in_queue()
      or before.has_good_in_queue()
      or (trail.last() is some(last) and last.is_good(@terrain)))
}

// Going this way from the point, the search has found the next crossing and any goal, if they're
// clear.
spec fn Search.has_gone_on(self, trail: [Step], point: Point, heading: Side) -> Bool {
  (if @grid.next(point, heading) is some(next)
      and @terrain.is_clear(Segment { from: point, to: next }) {
    @has_found(trail, next, heading)
  } else {
    true
  })
    and every goal in @goals {
      if @leads_to(goal, point, heading) { @has_good_route() }
    }
}

spec fn Search.leads_to(self, goal: Port, point: Point, heading: Side) -> Bool {
  heading == goal.side.opposite()
    and goal.faces(point)
    and @terrain.is_clear(Segment { from: point, to: goal.point })
}

// A route may go this way from this step, which is a good one of this leg.
spec fn Search.is_open(self, step: Step, heading: Side) -> Bool {
  step.leg == @number
    and @number < @legs.size
    and step.is_good(@terrain)
    and step.may_go(heading, @legs[@number])
}

// The search has tried each way on from these steps.
spec fn Search.has_visited(self, trail: [Step], steps: [Step]) -> Bool {
  every step in steps {
    every heading: Side {
      if @is_open(step, heading) { @has_gone_on(trail, step.point, heading) }
    }
  }
}

// The queue is in order and on the grid, and a slot's cheapest way is only good if one was found.
spec fn Search.is_in_order(self, trail: [Step]) -> Bool {
  @has_its_lines()
    and @cheapest.size == @grid.xs.size * @grid.ys.size * 4
    and @is_settled.size == @cheapest.size
    and is_heap(@queue.items(), is_cheaper)
    and (every step in @queue.items() { @grid.has_point(step.point) })
    and every slot, cheapest in @cheapest {
      if cheapest is some(cost)
          and (cost.crossing <= 0 or not can_keep_out(@terrain.source, @terrain.target)) {
        @grid.point_at(slot) is some(point) and @has_found(trail, point, heading_at(slot))
      }
    }
}

// Good steps come out of the queue first, so until they run out, they're all that has been settled.
spec fn Search.has_settled_only_good(self, trail: [Step]) -> Bool {
  every slot, is_settled in @is_settled {
    if is_settled {
      @grid.point_at(slot) is some(point) and @has_reached(trail, point, heading_at(slot))
    }
  }
}

// The search has nothing left to try that could give a good route.
spec fn Search.is_exhausted(self, trail: [Step]) -> Bool {
  @is_linked_to(trail)
    and @has_its_lines()
    and @has_visited(trail, trail)
    and not @has_good_in_queue()
}

// What holds between one visit and the next.
spec fn Search.is_under_way(self, trail: [Step]) -> Bool {
  @is_linked_to(trail) and @is_in_order(trail) and @has_visited(trail, trail)
}

// The search may go on from this step along a line of the grid.
spec fn Search.may_visit(self, step: Step) -> Bool {
  step.leg == @number and (step.is_start or @grid.has_point(step.point))
}

// The trail has only grown, by steps of this leg.
spec fn Search.has_extended(self, trail: [Step], former: [Step]) -> Bool {
  former.is_prefix_of(trail) and every step in trail[former.size..] { step.leg == @number }
}

// The same, but the search has yet to go on from the trail's last step.
spec fn Search.is_ready_to_visit(self, trail: [Step]) -> Bool {
  trail.last() is some(last)
    and @may_visit(last)
    and @is_linked_to(trail)
    and @is_in_order(trail)
    and @has_visited(trail, trail[..trail.size - 1])
}

spec fn Search.may_go(self, trail: [Step], heading: Side) -> Bool {
  trail.last() is some(last)
    and @may_visit(last)
    and @number < @legs.size
    and last.may_go(heading, @legs[@number])
}

proof fn pushing_keeps_order(search: Search, trail: [Step], start: Step) {
  require search.is_under_way(trail)
    and are_starts([start], search.number, trail, search.terrain, search.legs)
  claim search.is_ready_to_visit(trail + [start])
}
