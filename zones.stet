// The margin around one box, among the diagram's others. The connector's own boxes get a Zone too,
// but only for the gaps that they share with obstacles. terrain.stet has the rest of their margins.

import ./geometry { Area, Axis, Line, Point, Rect, Side, Span }
import ./terrain { Margin, distance_between, space_between }

// A way between a box and a neighbor that's less than two margins from it. A segment along `axis`
// is in the middle of it if it's at one of the positions in `middle`. `beside` is where it's then
// next to the neighbor. In a narrow gap that's only right between them, where it pays the toll.
internal data Gap { axis: Axis, middle: Span, beside: Span }

fn Gap.has(self, line: Line) -> Bool { line.axis == @axis and @middle.has(line.at) }

internal type Zone {
  pub readonly box: Area,
  // A line that goes through this is too near the box, unless it's in the middle of a gap.
  pub readonly margin: Area,
  // It's only too near within this, which ends where the gaps' middles are, so that a route can get
  // to them.
  core: Area,
  pub readonly gaps: List<Gap> = [],
  // The space between the box and each neighbor that's less than one margin from it.
  pub readonly narrows: List<Area> = [],
}

internal fn Zone.new(box: Rect, others: [Rect], margin: Margin) -> Zone {
  var zone = Zone { box: box.area(), margin: box.widened(margin), core: box.widened(margin) }
  for other in others {
    room = distance_between(box, other)
    if room <= 0 or room >= 2 * margin { continue }
    (is_narrow, between) = (room < margin, box.area().between(other.area()))
    if is_narrow { zone.narrows.push(between) }
    for across in Axis.all {
      // They share the wider of their gaps, if there's a line in it that touches neither.
      space = space_between(box, other, across) else continue
      if space.length() < max(room, 2) { continue }
      middle = Span.between(space.low + room / 2, space.high - room / 2)
      axis = across.other()
      beside = if is_narrow { between } else { other.widened(margin) }
      zone.gaps.push(Gap { axis, middle, beside: beside.along(axis) })
      for at in [middle.low, middle.high] { zone.core.narrow(zone.box, Line { axis, at }) }
    }
  }

  zone
}

// The zone for a route that runs close to boxes. Its margin ends in the middle of each gap, however
// narrow that is.
internal fn Zone.shrunk(self) -> Zone { Zone { box: @box, margin: @core, core: @core } }

// Someone who places a segment inside the margin has chosen a smaller one for that side of the box.
internal fn Zone.make_room_for(edit self, pin: Line) {
  @margin.narrow(@box, pin)
  @core.narrow(@box, pin)
}

// The lines along its margin and down the middles of its gaps, each with the stretch that a segment
// has to meet for there to be any point in using it.
internal fn Zone.ways(self) -> List<(Line, Span)> {
  @margin.edges() + @gaps.map(gap => {
    (Line { axis: gap.axis, at: gap.middle.low }, gap.beside.shared_or_gap(@margin.along(gap.axis)))
  })
}

// The stretch of this line that's too near the box.
internal fn Zone.too_near(self, line: Line) -> Span? {
  if @margin.is_crossed_by(line) and not @gaps.any(gap => gap.has(line)) {
    @core.along(line.axis)
  } else {
    none
  }
}

// A stretch of a line that a segment may only use if it comes `beside` a neighbor of the box.
internal data Passage { stretch: Span, beside: Span }

internal fn Zone.passage(self, line: Line) -> Passage? {
  if not @margin.is_crossed_by(line) { return none }
  var beside: Span? = none
  for gap in @gaps {
    if gap.has(line) { beside = (beside else gap.beside).joined(gap.beside) }
  }

  Passage { stretch: @core.along(line.axis), beside: try beside }
}

// If a segment runs this way from a corner in the passage, and so never comes beside the neighbor,
// this is how much of the passage lies ahead of it.
internal fn Passage.misuse(self, corner: Point, heading: Side) -> Int {
  if @beside.overshoot(corner, heading) > 0 {
    @stretch.behind(corner, heading.opposite())
  } else {
    0
  }
}
