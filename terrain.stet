// The space around a connector's two boxes: what a segment runs into there, and which lines are
// worth running along.

part proofs/arches, proofs/courses, proofs/ways_out

import ./ends { End, Port, can_keep_out, is_buried, share_a_box }
import ./geometry { Area, Axis, Length, Line, Point, Rect, Side, Span }
import ./path { Segment, is_between, keeps_out }

// How far a connector keeps from its boxes.
pub type Margin = Int where 1 <= it <= 1_000_000_000

// The narrowest gap between two boxes that has room for two segments side by side.
internal const least_gap = 3

// Which of the connector's ends are on a box.
type Role = source | target | both

// One of the connector's boxes, and the margin around it that a route should stay out of.
//
// An obstacle's margin is an Area too, but in a Zone, which has a gap for each of its neighbors.
// This can't be one, since its rules differ. It lets in the end segments, its one gap depends on
// whether the ends float, and that gap may be shared in thirds.
type OwnBox { box: Rect, role: Role, margin: Area, ports: List<Port> }

internal type Terrain {
  pub readonly source: End,
  pub readonly target: End,
  pub readonly margin: Margin,
  boxes: List<OwnBox>,
  // What they were before they made room to avoid a loop, if they have.
  former_boxes: List<OwnBox> = [],
  // The lines that run down the middle of the gap between the boxes.
  pub readonly middles: List<Line>,
  // A route that's clear of the boxes can always be made of these lines, if there is one at all.
  pub readonly lines: List<Line>,
} where boxes.size <= 2
  claim every side: Side {
    @lines.has(@ring(side))
      and @lines.has(@border(@source.box, @target.box, side))
      and @lines.has(@border(@target.box, @source.box, side))
  }
  claim every side: Side {
    if @source.allows(side) { @lines.has(@source.port(side).line()) }
  }
  claim every side: Side {
    if @target.allows(side) { @lines.has(@target.port(side).line()) }
  }

internal fn Terrain.new(source: End, target: End, margin: Margin) -> Terrain {
  claim result.source == source and result.target == target and result.margin == margin

  (a, b) = (source.box, target.box)
  ports = source.ports() + target.ports()
  narrowest = narrowest_gap(source, target, margin)
  boxes: List<OwnBox> = if a == b {
    [own_box(a, :both, b, ports, margin, narrowest)]
  } else {
    [
      own_box(a, :source, b, source.ports(), margin, narrowest),
      own_box(b, :target, a, target.ports(), margin, narrowest),
    ]
  }

  middles = Axis.all.filter_map(axis => middle(a, b, axis))
  lines = middles
    + ports.map(port => port.line())
    + Side.all.map(side => border(margin_along(a, b, side.axis, margin, narrowest), side))
    + Side.all.map(side => border(margin_along(b, a, side.axis, margin, narrowest), side))
    + Side.all.map(side => ring(a, b, side, margin))
  prove every port in ports { lines.has(port.line()) }
  Terrain { source, target, margin, boxes, middles, lines }
}

internal fn Terrain.own_boxes(self) -> List<Rect> { @boxes.map(each => each.box) }

// The target's ports that a route may end at.
internal fn Terrain.goals(self) -> List<Port> {
  claim every goal in result { @has_goal(goal.point, goal.side) }
  claim every side: Side {
    if @has_goal_on(side) { result.has(@target.port(side)) }
  }

  @target.ports().filter(port => not @is_taken(port.point))
}

// A source that's fixed to the target's box keeps its point to itself, if there's another.
fn Terrain.is_taken(self, point: Point) -> Bool {
  @source.attachment is :fixed(side, _)
    and @source.box == @target.box
    and @source.port(side).point == point
    and @target.has_point_besides(point)
}

// Returns a copy with the source fixed to each side that leaves the target another point.
internal fn Terrain.by_source_side(self) -> List<Terrain> {
  proved require share_a_box(@source, @target) and @has_room()
  claim result.size > 0 and every each in result { each.is_one_side_of(self) }

  @source.ports()
    .filter(port => @target.has_point_besides(port.point))
    .map(port => @with_source_on(port.side))
}

fn Terrain.with_source_on(self, side: Side) -> Terrain {
  proved require @source.box == @target.box and @has_room()
  proved require @source.allows(side) and @target.has_point_besides(@source.port(side).point)
  claim result.is_one_side_of(self)

  one = Terrain { ..self, source: @source.fixed_to(side) }
  prove one.source.allows(side) and one.source.port(side) == @source.port(side)
  proof one_side_has_room(self, one)
  one
}

// Two floating ends can turn away from a narrow gap, but a fixed one may have to use it.
fn narrowest_gap(source: End, target: End, margin: Margin) -> Length {
  if source.attachment == :floating and target.attachment == :floating { margin } else { 0 }
}

fn border(span: Span, side: Side) -> Line {
  Line { axis: side.axis.other(), at: if side.sign > 0 { span.high } else { span.low } }
}

// One side of an outer ring, which gives a route room to turn around.
fn ring(a: Rect, b: Rect, side: Side, margin: Margin) -> Line {
  both = a.along(side.axis).joined(b.along(side.axis))
  border(Span { low: both.low - 2 * margin, high: both.high + 2 * margin }, side)
}

// The distance between two boxes along an axis, which is negative if they overlap on it.
fn gap(a: Rect, b: Rect, axis: Axis) -> Int {
  max(b.along(axis).low - a.along(axis).high, a.along(axis).low - b.along(axis).high)
}

// The wider of the gaps between two boxes, across or down. It's 0 if they touch.
internal fn distance_between(a: Rect, b: Rect) -> Int {
  claim result == max(
    max(b.x - (a.x + a.width), a.x - (b.x + b.width)),
    max(b.y - (a.y + a.height), a.y - (b.y + b.height)),
  )

  max(gap(a, b, :horizontal), gap(a, b, :vertical))
}

internal fn space_between(a: Rect, b: Rect, axis: Axis) -> Span? {
  if gap(a, b, axis) <= 0 { return none }
  (first, second) = (a.along(axis), b.along(axis))
  Span { low: min(first.high, second.high), high: max(first.low, second.low) }
}

fn middle(a: Rect, b: Rect, axis: Axis) -> Line? {
  Line { axis: axis.other(), at: (try space_between(a, b, axis)).middle() }
}

fn own_box(
  box: Rect,
  role: Role,
  other: Rect,
  take ports: List<Port>,
  margin: Margin,
  narrowest: Length,
) -> OwnBox {
  x = margin_along(box, other, :horizontal, margin, narrowest)
  y = margin_along(box, other, :vertical, margin, narrowest)
  OwnBox { box, role, margin: Area { x, y }, ports }
}

// Boxes that are too close for two margins share the wider of their gaps, to leave a way between,
// unless that gap is less than `narrowest`.
fn margin_along(box: Rect, other: Rect, axis: Axis, margin: Margin, narrowest: Length) -> Span {
  room = gap(box, other, axis)
  is_shared = room >= narrowest and room >= gap(box, other, axis.other())
  facing = if is_shared { min(margin, room / 2) } else { margin }
  span = box.along(axis)
  if span.high <= other.along(axis).low {
    Span { low: span.low - margin, high: span.high + facing }
  } else {
    Span { low: span.low - facing, high: span.high + margin }
  }
}

// Someone who places a segment inside the margin has chosen a smaller one for that side of the box.
// Otherwise its neighbors would make detours to get out of the margin sooner.
internal fn Terrain.make_room_for(edit self, pin: Line) {
  claim @source == old @source and @target == old @target and @margin == old @margin

  for edit each in @boxes { each.margin.narrow(each.box.area(), pin) }
}

// A segment that's placed at right angles to the gap between close boxes may need one way through
// the gap to get there, and another to come back.
internal fn Terrain.open_gap_for(edit self, pin: Line) {
  claim @source == old @source and @target == old @target and @margin == old @margin

  (a, b, across) = (@source.box, @target.box, pin.axis.other())
  way = middle_third(a, b, pin.axis, @margin) else return

  // A pin that's in line with an end needs no way back.
  if (@source.ports() + @target.ports()).any(port => port.line() == pin) { return }

  // Floating ends can turn away from a narrow gap, unless the pin is in it.
  is_in_gap = a.along(across).has(pin.at) and b.along(across).has(pin.at)
  if gap(a, b, pin.axis) < narrowest_gap(@source, @target, @margin) and not is_in_gap { return }
  @open_gap(pin.axis, way)
}

// Returns a copy in which each box has a way of its own all around it, so that the route from one
// end needn't cross the route to the other.
internal fn Terrain.with_room_to_untangle(self) -> Terrain {
  claim result.source == @source and result.target == @target
  claim if distance_between(@source.box, @target.box) >= 3 or share_a_box(@source, @target) {
    result.has_room()
  }

  var roomy = Terrain { ..self, former_boxes: @boxes }
  (a, b) = (@source.box, @target.box)
  for done, axis in Axis.all {
    invariant every each in Axis.all[..done] { roomy.has_thirds(each) }

    if middle_third(a, b, axis, @margin) is some(way) { roomy.open_gap(axis, way) }
  }

  // A box with no thickness touches itself, so it may lack its margin on one side.
  if a == b {
    for done, side in Side.all {
      invariant every each in Side.all[..done] { roomy.has_margin_on(each) }

      roomy.lines.push_unique(border(a.along(side.axis).widened(@margin), side))
    }
  }

  proof if distance_between(a, b) >= 3 { gap_makes_room(roomy) }
  proof if share_a_box(@source, @target) { margins_make_room(roomy) }
  roomy
}

// Whether this line is only outside the margins because they've made room to avoid a loop.
internal fn Terrain.is_spare(self, line: Line) -> Bool {
  @former_boxes.any(each => each.margin.is_crossed_by(line))
    and not @boxes.any(each => each.margin.is_crossed_by(line))
}

// Shrinks each box's margin to leave this much of the gap between them free.
fn Terrain.open_gap(edit self, axis: Axis, way: Span) {
  claim @source == old @source and @target == old @target and @margin == old @margin
  claim every line in old @lines { @lines.has(line) }
  claim every at in [way.low, way.high] { @lines.has(Line { axis: axis.other(), at }) }

  for edit each in @boxes {
    edit span = if axis == :horizontal { each.margin.x } else { each.margin.y }
    is_first = each.box.along(axis).high < way.low
    if is_first and span.has(way.low) { span = Span { ..span, high: way.low } }
    if not is_first and span.has(way.high) { span = Span { ..span, low: way.high } }
  }

  for at in [way.low, way.high] { @lines.push_unique(Line { axis: axis.other(), at }) }
}

// Returns none unless the boxes' margins meet in this gap, and it has room for two segments.
fn middle_third(a: Rect, b: Rect, axis: Axis, margin: Margin) -> Span? {
  between = try space_between(a, b, axis)
  room = between.length()
  if room < least_gap or room > 2 * margin or room < gap(a, b, axis.other()) { return none }
  Span { low: between.low + room / 3, high: between.high - room / 3 }
}

// How much of this stretch of a line is inside a box.
internal fn Terrain.crossing(self, line: Line, span: Span) -> Size {
  (a, b) = (@source.box, @target.box)
  length_inside(a, line, span) + if a == b { 0 } else { length_inside(b, line, span) }
}

fn length_inside(box: Rect, line: Line, span: Span) -> Length {
  if box.along(line.axis.other()).has_inside(line.at) {
    span.overlap(box.along(line.axis))
  } else {
    0
  }
}

// How much of this stretch of a line is too near a box, for a route that's heading this way.
internal fn Terrain.crowding(self, line: Line, span: Span, heading: Side) -> Int {
  @boxes.sum(each => each.crowding(line, span, heading))
}

// The same, but only counting one of the boxes.
internal fn Terrain.crowding_by(self, box: Rect, line: Line, span: Span, heading: Side) -> Int {
  @boxes.first_where(each => each.box == box)?.crowding(line, span, heading) else 0
}

fn OwnBox.crowding(self, line: Line, span: Span, heading: Side) -> Int {
  // Most steps are nowhere near, and this is the quicker test.
  if span.overlap(@margin.along(line.axis)) == 0 { return 0 }
  if @too_near(line, heading) is some(near) { span.overlap(near) } else { 0 }
}

// An end segment has to come near its own box, so on its line only the box itself counts.
fn OwnBox.too_near(self, line: Line, heading: Side) -> Span? {
  across = line.axis.other()
  (box, near) = (@box.along(line.axis), @margin.along(line.axis))
  if @margin.is_crossed_by(line) and not @ports.any(port => port.line() == line) { return near }

  if not @box.along(across).has(line.at) { return none }
  if box.length() > 1 or @role == :both { return box }

  // That would let any segment pass by a box that's so thin that its ports are at its corners, such
  // as a loose end. So it counts to come toward the source's, or to go away from the target's.
  if (heading.sign > 0) == (@role == :source) {
    Span.between(near.low, box.high)
  } else {
    Span.between(box.low, near.high)
  }
}
