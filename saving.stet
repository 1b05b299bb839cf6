// A connector as plain data, so that hand-placed work outlives the editor's session.

import json { Json }
import ./ends { End }
import ./geometry { Point, Share, Side }
import ./path { Segment }
import ./router { Route, Run }
import ./shape { Shape, following }
import ./terrain { Margin }

pub data Saved {
  source: End,
  target: End,
  source_side: Side,
  target_side: Side,
  points: List<Point>,
  // The numbers of the segments that were placed by hand.
  hand_placed: List<Size>,
  label: Share,
}

pub Saved is Json

// Why saved data isn't a connector.
pub type Damage = not_a_route | no_such_segment(Size) | through_a_box

pub Damage is Shown {
  fn text(self) -> Text {
    match self {
      :not_a_route => "the saved points aren't a tidy, right-angled route between the saved ends"
      :no_such_segment(n) => "the saved connector has no segment {n}"
      :through_a_box => "the saved connector runs through one of its boxes"
    }
  }
}

internal fn Saved.from_shape(shape: Shape, label: Share) -> Saved {
  var hand_placed = List<Size>()
  for i, run in shape.runs {
    if run.is_hand_placed { hand_placed.push(i) }
  }

  Saved {
    source: shape.source,
    target: shape.target,
    source_side: shape.source_side,
    target_side: shape.target_side,
    points: shape.path.points,
    hand_placed,
    label,
  }
}

internal fn Saved.shape(self, margin: Margin) -> Shape fails Damage {
  claim if succeeds { result.path.points == @points }

  var runs = List<Run>()
  for i in 1..@points.size {
    line = Segment { from: @points[i - 1], to: @points[i] }.line()
    runs.push(Run { line, is_hand_placed: false })
  }

  for n in @hand_placed {
    edit run = runs.get(n) else fail :no_such_segment(n)
    run.is_hand_placed = true
  }

  route = Route { source_side: @source_side, target_side: @target_side, runs }
  shape = following(route, @source, @target) else fail :not_a_route
  if shape.path.points != @points { fail :not_a_route }

  // Where boxes overlap, there may be no other way.
  if shape.runs_through_a_box() and not Shape(@source, @target, margin).runs_through_a_box() {
    fail :through_a_box
  }

  shape
}
