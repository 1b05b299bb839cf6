import random
import ./budget { Budget }
import ./ends { Attachment }
import ./geometry { Share, Side }
import ./obstacles { Obstacles }
import ./route { loop_count }
import ./router
import ./shape { Shape }

fn random_box(edit rng: random.Rng, world: Int) -> Rect {
  Rect { x: rng.below(world), y: rng.below(world), width: rng.below(7), height: rng.below(7) }
}

fn random_attachment(edit rng: random.Rng) -> Attachment {
  if rng.below(2) == 0 { return :floating }
  :fixed(Side.all[rng.below(4)], Share { part: rng.below(5), whole: 4 })
}

fn random_diagram(edit rng: random.Rng) -> (End, End, Obstacles) {
  world = [12, 20][rng.below(2)]
  source = End { box: random_box(edit rng, world), attachment: random_attachment(edit rng) }
  box = if rng.below(4) == 0 { source.box } else { random_box(edit rng, world) }
  target = End { box, attachment: random_attachment(edit rng) }
  all = List.filled_by(rng.below(16), _ => random_box(edit rng, world))
  (source, target, Obstacles(all, source.box, target.box, []))
}

// tests/obstacle_model.tests compares the full search with one that tries every unit step. With no
// budget at all, only the last resort is left.
test "on any budget, a connector goes round if the full search can without a loop" (seed: u64) {
  var rng = random.new(seed)
  (source, target, obstacles) = random_diagram(edit rng)
  margin = 1 + rng.below(3)
  best = Shape(source, target, obstacles.boxes, margin).runs
  if count_hits(best, obstacles.boxes) > 0 or loop_count(best) > 0 { return }
  for work in [0, rng.below(1_000_000), rng.below(5_000_000)] {
    var budget = Budget(work)
    runs = router.find(source, target, [], obstacles, margin, edit budget)
    expect count_hits(runs, obstacles.boxes) == 0
  }
}
