// Keeps right-angled connectors tidy while people drag their segments and the boxes that they join.

pub module

must only panic explicitly
must terminate

import ./ends { Port, can_keep_out, is_attached }
import ./geometry { half }
import ./grid
import ./labels { distance_to, label_at, length, share_nearest }
import ./obstacles { hit_by, is_hit }
import ./path { Segment, is_between, is_outward, is_tidy, keeps_out }
import ./saving
import ./shape { Shape }
import ./terrain
import ./totals { too_large }

pub type Attachment = ends.Attachment
pub type Axis = geometry.Axis
pub type Coordinate = geometry.Coordinate
pub type Damage = saving.Damage
pub type End = ends.End
pub type Label = labels.Label
pub type Length = geometry.Length
pub type Margin = terrain.Margin
pub type Point = geometry.Point
pub type Position = geometry.Position
pub type Rect = geometry.Rect
pub type Saved = saving.Saved
pub type Share = geometry.Share
pub type Side = geometry.Side
pub type Spacing = grid.Spacing

// The defaults suit coordinates that are pixels.
pub data Options {
  // How far the connector keeps from its boxes, where it has the room.
  margin: Margin = 20,
  // A dragged segment that comes this close to lining up with a neighbor snaps onto it.
  snap: Length = 5,
  // A dragged segment that doesn't line up lands on a multiple of this.
  grid: Spacing = 1,
}

// The grip in the middle of a segment. Segment n runs from point n to point n + 1, and `axis` is
// the way that it runs, so it slides along the other one.
pub data Handle { segment: Size, axis: Axis, point: Point, is_hand_placed: Bool }

spec fn Handle.is_of(self, shape: Shape) -> Bool {
  @segment < shape.runs.size and shape.runs[@segment].segment.axis() == @axis
}

// The handle isn't one of the connector's, and isn't the one that's being dragged.
pub data StaleHandle {}

StaleHandle is Shown {
  fn text(self) -> Text { "the connector has changed since that handle was taken" }
}

// A box would be beyond Position's range, or a segment beyond Coordinate's.
pub data OutOfRange {}

OutOfRange is Shown {
  fn text(self) -> Text { "the connector would be too far from the origin" }
}

// What's being dragged.
type Grip = ends | whole | segment(Handle) | label

type State { shape: Shape, label: Share, obstacles: List<Rect> }

// A connector between two boxes. Call one of the `drag_` methods each time that the pointer moves,
// and then `release` or `cancel`. Dragging something else releases what was held.
pub type Connector {
  pub readonly options: Options,
  // The state when the drag began. Every move starts again from this, so what happened earlier in
  // the drag leaves no trace.
  settled: State,
  shown: State,
  grip: Grip? = none,
  // What the last move of a segment or of the whole showed, if the obstacles have changed since.
  last_move: State? = none,
}
  claim @last_move is none or @grip is some(:whole | :segment(_))
  claim if @last_move is some(moved) {
    moved.shape.source == @shown.shape.source and moved.shape.target == @shown.shape.target
  }
  claim if @grip is some(:segment(handle)) { handle.is_of(@settled.shape) }
  claim if @grip is some(:segment(_)) {
    @shown.shape.source == @settled.shape.source and @shown.shape.target == @settled.shape.target
  }

// The obstacles are the diagram's other boxes, which the connector goes round.
pub fn Connector.new(
  source: End,
  target: End,
  options: Options = Options {},
  obstacles: [Rect] = [],
) -> Connector {
  claim never panics except [too_large]
  claim result.source() == source and result.target() == target and result.obstacles() == obstacles
  claim result.has_no_forbidden_loop() and result.shown.label == half

  state = State { shape: Shape(source, target, obstacles, options.margin), label: half, obstacles }
  Connector { options, settled: state, shown: state }
}

// Follows boxes that are being moved or resized, or an end that's being attached somewhere else.
// If it isn't given a list of obstacles, the last one stands.
pub fn Connector.drag_ends(edit self, source: End, target: End, obstacles: [Rect]? = none) {
  claim never panics except [too_large]
  claim @source() == source and @target() == target
  claim @obstacles() == (obstacles else (old self).obstacles())
  claim @holds(:ends, old self) and @shown.label == old @shown.label
  claim @settled.is_followed_by(@shown, @options.margin)

  @hold(:ends)
  if obstacles is some(list) { @shown.obstacles = list }
  @shown.shape = @settled.shape_for(source, target, @shown.obstacles, @options.margin)
}

// What a move of the ends or the obstacles keeps. If only obstacles change, that's every
// hand-placed segment, and if nothing does, it's the whole shape.
spec fn State.is_followed_by(self, next: State, margin: Margin) -> Bool {
  has_same_ends = next.shape.source == @shape.source and next.shape.target == @shape.target
  next.shape.keeps_placed_of(@shape, margin)
    and (not has_same_ends or next.shape.keeps_all_placed_of(@shape))
    and if has_same_ends and next.obstacles == @obstacles {
      identical(next.shape, @shape)
    } else {
      next.shape.obeys_loop_rule()
    }
}

// Reroutes for these ends and obstacles, unless they're the ones that it has.
fn State.shape_for(self, source: End, target: End, obstacles: [Rect], margin: Margin) -> Shape {
  if source == @shape.source and target == @shape.target and obstacles != @obstacles {
    @shape.with_obstacles(obstacles, margin)
  } else {
    @shape.with_ends(source, target, obstacles, margin)
  }
}

// The same, for when only the boxes change.
pub fn Connector.drag_boxes(edit self, source: Rect, target: Rect, obstacles: [Rect]? = none) {
  claim never panics except [too_large]
  claim @source() == End { ..(old self).source(), box: source }
  claim @target() == End { ..(old self).target(), box: target }
  claim @obstacles() == (obstacles else (old self).obstacles())
  claim @holds(:ends, old self) and @shown.label == old @shown.label
  claim @settled.is_followed_by(@shown, @options.margin)

  @drag_ends(End { ..@source(), box: source }, End { ..@target(), box: target }, obstacles)
}

// Replaces the list of obstacles, and reroutes. It joins the drag that's in progress, whatever that
// holds, and otherwise begins one.
pub fn Connector.drag_obstacles(edit self, obstacles: [Rect]) {
  claim never panics except [too_large]
  claim @obstacles() == obstacles and @shown.label == old @shown.label
  claim @source() == (old self).source() and @target() == (old self).target()
  claim @holds(old @grip else :ends, old self)
  claim if old @grip is some(:whole | :segment(_)) {
    identical(@last_move, some(old @last_move else old @shown))
  } else {
    @last_move is none
  }

  // Once the pointer and the list are both back, so is the route.
  claim if @last_move?.shape == @settled.shape and obstacles == @settled.obstacles {
    identical(@shown.shape, @settled.shape)
  } else {
    (@last_move else @settled).is_followed_by(@shown, @options.margin)
  }

  if @grip is none { @hold(:ends) }
  if @grip is some(:whole | :segment(_)) and @last_move is none { @last_move = @shown }
  is_back = @last_move?.shape == @settled.shape and obstacles == @settled.obstacles
  start = if is_back { @settled } else { @last_move else @settled }
  @shown.shape = start.shape_for(@source(), @target(), obstacles, @options.margin)
  @shown.obstacles = obstacles
}

// Carries both boxes and all of the connector along, for a selection that's dragged as one. The
// offset is from where the drag began. It doesn't reroute, even for a new list of obstacles.
pub fn Connector.drag_whole(edit self, dx: Coordinate, dy: Coordinate, obstacles: [Rect]? = none)
    fails OutOfRange {
  claim never panics
  claim if fails { identical(self, old self) } else { @holds(:whole, old self) }
  claim @shown.label == old @shown.label
  claim if succeeds { @obstacles() == (obstacles else (old self).obstacles()) }
  claim if succeeds {
    is_shifted(@source(), @settled.shape.source, dx, dy)
      and is_shifted(@target(), @settled.shape.target, dx, dy)
      and @shown.shape.is_shifted_from(@settled.shape, dx, dy)
  }

  start = if @grip == :whole { @settled.shape } else { @shown.shape }
  shape = start.shifted(dx, dy) else fail OutOfRange {}
  @hold(:whole)
  @shown.shape = shape
  if obstacles is some(list) { @shown.obstacles = list }
}

spec fn is_shifted(end: End, from: End, dx: Int, dy: Int) -> Bool {
  end.box.x == from.box.x + dx
    and end.box.y == from.box.y + dy
    and end.box.width == from.box.width
    and end.box.height == from.box.height
    and end.attachment == from.attachment
}

// Slides a segment sideways to the grid line that's nearest the pointer, or to a position that
// lines it up. Pass the same handle for the whole of a drag.
pub fn Connector.drag_segment(edit self, handle: Handle, pointer: Point) fails StaleHandle {
  claim never panics except [too_large]
  claim if fails { identical(self, old self) } else { @holds(:segment(handle), old self) }
  claim @shown.label == old @shown.label and @obstacles() == (old self).obstacles()
  claim identical(@source(), (old self).source()) and identical(@target(), (old self).target())
  claim if succeeds {
    @has_no_forbidden_loop() or identical(@shown.shape, @settled.shape)
  }

  claim fails == (old @grip != :segment(handle) and not (old self).handles().has(handle))
  spec aim = pointer.along(handle.axis.other())
  claim if succeeds {
    any at: Coordinate {
      @settled.shape.snaps_to(handle.segment, aim, @options.snap, @options.grid, at)
        and @shown.shape.is_slid_from(@settled.shape, handle.segment, at)
    }
  }

  // Dragging back loses nothing, whatever the grid.
  claim if succeeds and aim == @settled.shape.runs[handle.segment].line().at {
    identical(@shown.shape, @settled.shape)
  }

  if @grip != :segment(handle) and not @handles().has(handle) { fail StaleHandle {} }
  @hold(:segment(handle))
  wanted = pointer.along(handle.axis.other())
  at = @settled.shape.snapped(handle.segment, wanted, @options.snap, @options.grid)
  @shown.shape =
    @settled.shape.with_segment_at(handle.segment, at, @shown.obstacles, @options.margin)
}

// Moves the label to the point of the connector that's nearest to the pointer.
pub fn Connector.drag_label(edit self, pointer: Point) {
  claim never panics except [too_large]
  claim identical(@shown.shape, old @shown.shape) and @obstacles() == (old self).obstacles()
  claim @holds(:label, old self)
  claim if pointer == @settled.label_point() { @shown.label == @settled.label }

  @hold(:label)

  // A point only gives a share to the nearest unit, so dragging back has to be a case of its own.
  is_back = pointer == @settled.label_point()
  @shown.label = if is_back { @settled.label } else { share_nearest(@shown.shape.path, pointer) }
}

fn State.label_point(self) -> Point { label_at(@shape.path, @label).point }

// After any move, what `cancel` would restore is what was shown before the drag's first move.
spec fn Connector.holds(self, grip: Grip, before: Connector) -> Bool {
  @grip == grip
    and identical(@settled, if before.grip == grip { before.settled } else { before.shown })
}

internal spec fn Connector.is_same_but_for_grid(self, other: Connector) -> Bool {
  @options == Options { ..other.options, grid: @options.grid }
    and identical(@settled, other.settled)
    and identical(@shown, other.shown)
    and identical(@last_move, other.last_move)
    and @grip == other.grip
}

spec fn Connector.has_no_forbidden_loop(self) -> Bool { @shown.shape.obeys_loop_rule() }

fn Connector.hold(edit self, grip: Grip) {
  proved require if grip is :segment(handle) { @grip == grip or handle.is_of(@shown.shape) }

  if @grip != grip { @release() }
  @grip = grip
  @last_move = none
}

// Forgets every hand-placed segment, and routes the connector afresh. It also ends any drag.
pub fn Connector.reset(edit self) {
  claim never panics except [too_large]
  claim @source() == (old self).source() and @target() == (old self).target()
  claim @has_no_forbidden_loop() and @shown.label == old @shown.label
  claim @obstacles() == (old self).obstacles()

  @shown.shape = Shape(@source(), @target(), @shown.obstacles, @options.margin)
  @release()
}

// Ends the drag, and keeps what's shown.
pub fn Connector.release(edit self) {
  claim identical(@shown, old @shown) and identical(@settled, old @shown) and @grip is none

  @settled = @shown
  @grip = none
  @last_move = none
}

// Ends the drag, and goes back to how the connector was before it.
pub fn Connector.cancel(edit self) {
  claim identical(@shown, old @settled) and identical(@settled, old @settled) and @grip is none

  @shown = @settled
  @grip = none
  @last_move = none
}

pub fn Connector.source(self) -> End { @shown.shape.source }

pub fn Connector.target(self) -> End { @shown.shape.target }

pub fn Connector.obstacles(self) -> [Rect] { @shown.obstacles }

// Returns the positions in that list of the obstacles that the connector shares a point with, in
// rising order. It leaves out any that contains one of the connector's boxes, or lies within one.
pub fn Connector.hits(self) -> List<Size> {
  claim never panics
  claim every i in 1..result.size { result[i - 1] < result[i] }
  claim every i in result { i < @obstacles().size }
  claim every i, obstacle in @obstacles() {
    result.has(i) == is_hit(obstacle, @points(), @source().box, @target().box)
  }

  hit_by(@shown.shape.path, @shown.obstacles, @source().box, @target().box)
}

// The sides of their boxes that the ends are on now, which say how to draw an arrowhead.
pub fn Connector.source_side(self) -> Side { @shown.shape.source_side }

pub fn Connector.target_side(self) -> Side { @shown.shape.target_side }

// The line to draw: the source's attachment point, each corner, and the target's attachment point.
pub fn Connector.points(self) -> [Point] {
  claim result.size >= 2 and is_tidy(result)
  claim is_attached(@source(), Port { point: result[0], side: @source_side() })
  claim is_attached(@target(), Port { point: result[result.size - 1], side: @target_side() })
  claim is_outward(result[0], result[1], @source_side())
  claim is_outward(result[result.size - 1], result[result.size - 2], @target_side())
  claim if can_keep_out(@source(), @target()) {
    every i in 1..result.size {
      keeps_out(Segment { from: result[i - 1], to: result[i] }, @source().box, @target().box)
    }
  }

  @shown.shape.path.points
}

// Returns a handle for each segment, in order from the source.
pub fn Connector.handles(self) -> List<Handle> {
  claim never panics
  claim result.size == @points().size - 1
  claim every i, handle in result {
    handle.segment == i and is_between(handle.point, @points()[i], @points()[i + 1])
  }

  claim every i, handle in result {
    handle.axis == @shown.shape.runs[i].segment.axis()
      and handle.is_hand_placed == @shown.shape.runs[i].is_hand_placed
  }

  segments = @shown.shape.path.segments()
  List.filled_by(segments.size, i => Handle {
    segment: i,
    axis: segments[i].axis(),
    point: segments[i].middle(),
    is_hand_placed: @shown.shape.runs[i].is_hand_placed,
  })
}

// The label starts halfway along, and keeps its share of the length as the connector changes.
pub fn Connector.label(self) -> Label {
  claim never panics except [too_large]
  claim result.segment < @points().size - 1
  claim is_between(result.point, @points()[result.segment], @points()[result.segment + 1])
  spec segments = @shown.shape.path.segments()
  claim distance_to(result, segments) == length(segments) * @shown.label.part / @shown.label.whole

  label_at(@shown.shape.path, @shown.label)
}

// Returns the connector as it's shown now. A Saved can be written as JSON.
pub fn Connector.save(self) -> Saved {
  claim never panics
  claim result.source == @source() and result.target == @target()
  claim result.points == @points() and result.label == @shown.label
  claim every i, handle in @handles() { handle.is_hand_placed == result.hand_placed.has(i) }

  Saved.from_shape(@shown.shape, @shown.label)
}

pub fn Connector.restore(
  saved: Saved,
  options: Options = Options {},
  obstacles: [Rect] = [],
) -> Connector fails Damage {
  claim never panics except [too_large]
  claim if succeeds {
    result.points() == saved.points
      and result.shown.label == saved.label
      and result.obstacles() == obstacles
  }

  claim if succeeds {
    every i, handle in result.handles() { handle.is_hand_placed == saved.hand_placed.has(i) }
  }

  claim if succeeds {
    result.source() == saved.source and result.target() == saved.target
  }

  state = State { shape: saved.shape(options.margin), label: saved.label, obstacles }
  Connector { options, settled: state, shown: state }
}
