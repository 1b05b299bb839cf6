import random
import ./ends { Attachment }
import ./geometry { Share, Side }
import ./obstacles { Obstacles }
import ./route { loop_count }
import ./shape { Shape }

fn random_box(edit rng: random.Rng, world: Int) -> Rect {
  Rect { x: rng.below(world), y: rng.below(world), width: rng.below(7), height: rng.below(7) }
}

fn random_attachment(edit rng: random.Rng) -> Attachment {
  if rng.below(2) == 0 { return :floating }
  :fixed(Side.all[rng.below(4)], Share { part: rng.below(5), whole: 4 })
}

// tests/obstacle_model.tests compares the full search with one that tries every unit step.
test "there's a way round wherever the full search hits nothing, and has no loop" (seed: u64) {
  var rng = random.new(seed)
  world = [12, 20][rng.below(2)]
  source = End { box: random_box(edit rng, world), attachment: random_attachment(edit rng) }
  box = if rng.below(4) == 0 { source.box } else { random_box(edit rng, world) }
  target = End { box, attachment: random_attachment(edit rng) }
  all = List.filled_by(rng.below(16), _ => random_box(edit rng, world))
  obstacles = Obstacles(all, source.box, target.box, []).boxes
  best = Shape(source, target, obstacles, 1)
  may_cross = runs_through_a_box(best.runs, source.box, target.box)
  if count_hits(best.runs, obstacles) == 0 and loop_count(best.runs) == 0 {
    expect way_round(source, target, obstacles, may_cross) is not none
  }
}
