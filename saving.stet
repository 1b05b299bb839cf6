// A connector as plain data, so that hand-placed work outlives the editor's session.

import json { Json }
import ./ends { End }
import ./geometry { Point, Share, Side }
import ./path { Segment }
import ./route { Run, is_route, runs_through_a_box }
import ./shape { Shape }
import ./terrain { Margin }

pub data Saved {
  source: End,
  target: End,
  source_side: Side,
  target_side: Side,
  points: List<Point>,
  // The numbers of the segments that were placed by hand.
  hand_placed: List<Size>,
  label: Share,
}

pub Saved is Json

// Why saved data isn't a connector.
pub type Damage = not_a_route | no_such_segment(Size) | through_a_box

pub Damage is Shown {
  fn text(self) -> Text {
    match self {
      :not_a_route => "the saved points aren't a tidy, right-angled route between the saved ends"
      :no_such_segment(n) => "the saved connector has no segment {n}"
      :through_a_box => "the saved connector runs through one of its boxes"
    }
  }
}

internal fn Saved.from_shape(shape: Shape, label: Share) -> Saved {
  var hand_placed = List<Size>()
  for i, run in shape.runs {
    invariant every n in 0..i {
      if shape.runs[n].is_hand_placed { hand_placed.has(n) }
    }

    if run.is_hand_placed { hand_placed.push(i) }
  }

  Saved {
    source: shape.source,
    target: shape.target,
    source_side: shape.source_side,
    target_side: shape.target_side,
    points: shape.path.points,
    hand_placed,
    label,
  }
}

spec fn are_between(runs: [Run], points: [Point]) -> Bool {
  every i, run in runs {
    points.get(i) == run.segment.from and points.get(i + 1) == run.segment.to
  }
}

internal fn Saved.shape(self, margin: Margin) -> Shape fails Damage {
  claim if succeeds { result.path.points == @points }
  claim if succeeds { result.source == @source and result.target == @target }
  claim if succeeds {
    every i, run in result.runs { run.is_hand_placed == @hand_placed.has(i) }
  }

  var runs = List<Run>()
  for i in 1..@points.size {
    invariant runs.size == i - 1 and are_between(runs, @points)

    runs.push(Run {
      segment: Segment { from: @points[i - 1], to: @points[i] },
      is_hand_placed: false,
    })
  }

  for done, n in @hand_placed {
    invariant every i, run in runs { run.is_hand_placed == @hand_placed[..done].has(i) }

    edit run = runs.get(n) else fail :no_such_segment(n)
    run.is_hand_placed = true
  }

  if not is_route(runs, @source, @target)
      or runs[0].segment.heading() != @source_side
      or runs[runs.size - 1].segment.heading() != @target_side.opposite() {
    fail :not_a_route
  }

  // Where boxes overlap, there may be no other way.
  (a, b) = (@source.box, @target.box)
  if runs_through_a_box(runs, a, b)
      and not runs_through_a_box(Shape(@source, @target, [], margin).runs, a, b) {
    fail :through_a_box
  }

  Shape.from_runs(runs, @source, @target)
}
