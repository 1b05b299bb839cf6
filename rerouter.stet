// What all of one call's reroutes share. A single drag may be routed several times.

import ./budget { Budget }
import ./ends { End }
import ./geometry { Rect }
import ./guides { Guide }
import ./obstacles { Obstacles }
import ./route { Run, has_placed, joins, obeys_loop_rule, stays_out }
import ./router
import ./terrain { Margin }
import ./totals { too_large }

internal type Rerouter {
  pub readonly obstacles: [Rect],
  pub readonly margin: Margin,
  budget: Budget,
}

internal fn Rerouter.new(obstacles: [Rect], margin: Margin) -> Rerouter {
  Rerouter { obstacles, margin, budget: Budget() }
}

// Whether any search so far has been cut short.
internal fn Rerouter.has_run_short(self) -> Bool { @budget.has_run_short }

// Finds the best route along the guides. The obstacles make room for the places of those that were
// `asked` for, which are the same guides unless an edit is being routed for the second time.
internal fn Rerouter.route(
  edit self,
  source: End,
  target: End,
  guides: [Guide],
  asked: [Guide],
) -> List<Run> {
  claim never panics except [too_large]
  claim joins(result, source, target) and stays_out(result, source, target)
  claim obeys_loop_rule(result, source, target)
  claim every guide in guides {
    if guide.is_hand_placed() { has_placed(result, guide.line) }
  }

  avoided = Obstacles(@obstacles, source.box, target.box, asked)
  router.find(source, target, guides, avoided, @margin, edit @budget)
}

internal fn Rerouter.should_replace(
  edit self,
  new: [Run],
  present: [Run],
  source: End,
  target: End,
) -> Bool {
  require new.size > 0 and present.size > 0

  avoided = Obstacles(@obstacles, source.box, target.box, present.map(Guide.of))
  router.should_replace(new, present, source, target, avoided, @margin, edit @budget)
}
