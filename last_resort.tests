import random
import ./budget { Budget }
import ./ends { Attachment }
import ./obstacles { Obstacles }
import ./route { loop_count }
import ./router
import ./shape { Shape }
import ./tests/helpers { random_end, random_obstacles }

fn random_diagram(edit rng: random.Rng) -> (End, End, Obstacles) {
  world = [12, 20][rng.below(2)]
  var source = random_end(edit rng, world), target = random_end(edit rng, world)
  if rng.below(4) == 0 { target.box = source.box }
  (source, target, Obstacles(random_obstacles(edit rng, world, 15), source.box, target.box, []))
}

// tests/obstacle_model.tests compares the full search with one that tries every unit step. With no
// budget at all, only the last resort is left.
test "on any budget, a connector goes round if the full search can without a loop" (seed: u64) {
  var rng = random.new(seed)
  (source, target, obstacles) = random_diagram(edit rng)
  margin = 1 + rng.below(3)
  best = Shape(source, target, obstacles.boxes, margin).runs
  if count_hits(best, obstacles.boxes) > 0 or loop_count(best) > 0 { return }
  for work in [0, rng.below(1_000_000), rng.below(5_000_000)] {
    var budget = Budget(work)
    runs = router.find(source, target, [], obstacles, margin, edit budget)
    expect count_hits(runs, obstacles.boxes) == 0
  }
}
