// What holds of each step that the search makes, whatever the costs are.

part of router

// Each step was made from an earlier one, and the legs come in order.
spec fn is_trail(trail: [Step], terrain: Terrain, legs: [Leg]) -> Bool {
  are_legs(legs)
    and (every i, step in trail { is_linked(step, trail, i, terrain, legs) })
    and every i in 0..trail.size {
      every j in 0..i { trail[j].leg <= trail[i].leg }
    }
}

// The step is at one of the source's ports, or was made from one of the trail's first `count`.
spec fn is_linked(step: Step, trail: [Step], count: Int, terrain: Terrain, legs: [Leg]) -> Bool {
  step.leg < legs.size
    and step.cost.crossing >= 0
    and is_ready_for_pin(step, legs[step.leg])
    and match step.previous {
      none => step.is_start and step.leg <= 1 and terrain.source.has_port(step.point, step.heading)
      some(i) => i < count and i < trail.size and comes_from(step, trail[i], terrain, legs)
    }
}

spec fn comes_from(step: Step, last: Step, terrain: Terrain, legs: [Leg]) -> Bool {
  last.leg < legs.size
    and step.leg == last.leg + (if step.is_start { 1 } else { 0 })
    and Port { point: last.point, side: step.heading }.faces(step.point)
    and last.may_go(step.heading, legs[last.leg])
    and step.is_on_pin == (legs[last.leg].pin?.line == step.line())
    and step.is_good(terrain)
      == (last.is_good(terrain) and terrain.is_clear(Segment { from: last.point, to: step.point }))
}

// A leg starts on its pin, and has to turn onto it unless it starts at a port.
spec fn is_ready_for_pin(step: Step, leg: Leg) -> Bool {
  if step.is_start and leg.pin is some(pin) {
    step.point.line(pin.line.axis) == pin.line
      and (step.heading.axis == pin.line.axis) == (step.previous is none)
  } else {
    true
  }
}

// The step is the last of a whole route.
spec fn is_last(step: Step, trail: [Step], terrain: Terrain, legs: [Leg]) -> Bool {
  is_linked(step, trail, trail.size, terrain, legs)
    and not step.is_start
    and step.leg == legs.size - 1
    and terrain.has_goal(step.point, step.heading.opposite())
}

// Every step that the search is holding was made from the trail.
spec fn Search.is_linked_to(self, trail: [Step]) -> Bool {
  @number < @legs.size
    and is_trail(trail, @terrain, @legs)
    and (every step in trail { step.leg <= @number })
    and (every goal in @goals {
      @number == @legs.size - 1 and @terrain.has_goal(goal.point, goal.side)
    })
    and (every step in @queue.items() {
      step.leg == @number
        and not step.is_start
        and is_linked(step, trail, trail.size, @terrain, @legs)
    })
    and if @best is some(best) {
      not @goals.is_empty() and is_last(best, trail, @terrain, @legs)
    } else {
      true
    }
}

// The search has only changed what it has found.
spec fn Search.continues(self, before: Search) -> Bool {
  identical(@terrain, before.terrain)
    and identical(@legs, before.legs)
    and @number == before.number
    and identical(@goals, before.goals)
    and identical(@grid, before.grid)
}

spec fn are_starts(starts: [Step], leg: Int, trail: [Step], terrain: Terrain, legs: [Leg]) -> Bool {
  every start in starts {
    start.is_start and start.leg == leg and is_linked(start, trail, trail.size, terrain, legs)
  }
}

// The runs include a hand-placed one of its own on the pin of each leg after this one.
spec fn has_pins_after(runs: [Run], legs: [Leg], leg: Int) -> Bool {
  runs.count(run => run.is_hand_placed) >= legs.size - 1 - max(leg, 0) and every i in 0..legs.size {
    if i > leg and legs[i].pin is some(pin) { has_placed(runs, pin.line) }
  }
}

// The leg in which a step was made, which for the start of a leg is the one before.
spec fn Step.made_in(self) -> Int {
  if @is_start { @leg - 1 } else { @leg }
}

// A run from the start of a leg adds that leg's pin.
proof fn gains_a_pin(run: Run, later: [Run], legs: [Leg], from: Step) {
  require are_legs(legs) and from.leg < legs.size and has_pins_after(later, legs, from.leg)
  require if from.is_start and legs[from.leg].pin is some(pin) {
    run.is_hand_placed and run.line() == pin.line
  }

  claim has_pins_after([run] + later, legs, from.made_in())
}

// The runs are the end of a route, from where this step leaves off.
spec fn is_tail(runs: [Run], step: Step, terrain: Terrain, legs: [Leg]) -> Bool {
  runs.size > 0
    and is_chain(runs)
    and runs[0].segment.from == step.point
    and terrain.is_goal_of(runs[runs.size - 1].segment)
    and has_pins_after(runs, legs, step.made_in())
}

// The runs are a whole route, which takes in every pin.
spec fn is_found(runs: [Run], terrain: Terrain, legs: [Leg]) -> Bool {
  joins(runs, terrain.source, terrain.target)
    and terrain.is_goal_of(runs[runs.size - 1].segment)
    and stays_out(runs, terrain.source, terrain.target)
    and has_pins_after(runs, legs, 0)
}

// It also has two ends, and no loop with at most one pin, wherever there's room for that.
spec fn is_untangled(runs: [Run], terrain: Terrain, legs: [Leg]) -> Bool {
  (source, target) = (terrain.source, terrain.target)
  is_found(runs, terrain, legs)
    and (not share_a_box(source, target) or has_two_ends(runs))
    and (not can_avoid_loops(source, target) or legs.size > 2 or is_loop_free(runs))
}

// The runs keep every rule that must always hold.
spec fn is_sound(runs: [Run], terrain: Terrain, legs: [Leg]) -> Bool {
  (source, target) = (terrain.source, terrain.target)
  joins(runs, source, target)
    and stays_out(runs, source, target)
    and obeys_loop_rule(runs, source, target)
    and has_pins_after(runs, legs, 0)
}

// A route from one of the source's sides will do for the whole, and can't end where it began.
proof fn one_side_is_enough(runs: [Run], one: Terrain, whole: Terrain, legs: [Leg]) {
  require one.is_one_side_of(whole) and is_found(runs, one, legs)
  require legs.size > 2 or is_loop_free(runs)
  claim is_untangled(runs, whole, legs)

  ends_can_keep_out(one.source, one.target)
  prove has_two_ends(runs)
}
