// Keeps right-angled connectors tidy while people drag their segments and the boxes that they join.

pub module

import ./ends { Port, is_attached }
import ./geometry
import ./path { is_tidy }
import ./shape { Shape }
import ./terrain

pub type Attachment = ends.Attachment
pub type Axis = geometry.Axis
pub type Coordinate = geometry.Coordinate
pub type End = ends.End
pub type Length = geometry.Length
pub type Margin = terrain.Margin
pub type Point = geometry.Point
pub type Position = geometry.Position
pub type Rect = geometry.Rect
pub type Share = geometry.Share
pub type Side = geometry.Side

// The defaults suit coordinates that are pixels.
pub data Options {
  // How far the connector keeps from its boxes, where it has the room.
  margin: Margin = 20,
}

// A connector between two boxes. Call one of the `drag_` methods each time that the pointer moves,
// and then `release` or `cancel`.
pub type Connector {
  pub readonly options: Options,
  // The shape when the drag began. Every move starts again from this, so what happened earlier in
  // the drag leaves no trace.
  settled: Shape,
  shown: Shape,
}

pub fn Connector.new(source: End, target: End, options: Options = Options {}) -> Connector {
  claim result.source() == source and result.target() == target

  shape = Shape(source, target, options.margin)
  Connector { options, settled: shape, shown: shape }
}

// Follows boxes that are being moved or resized, or an end that's being attached somewhere else.
pub fn Connector.drag_ends(edit self, source: End, target: End) {
  claim @source() == source and @target() == target
  claim identical(@settled, old @settled)

  @shown = @settled.with_ends(source, target, @options.margin)
}

// The same, for when only the boxes change.
pub fn Connector.drag_boxes(edit self, source: Rect, target: Rect) {
  claim @source() == End { ..(old self).source(), box: source }
  claim @target() == End { ..(old self).target(), box: target }

  @drag_ends(End { ..@source(), box: source }, End { ..@target(), box: target })
}

// Ends the drag, and keeps what's shown.
pub fn Connector.release(edit self) {
  claim identical(@shown, old @shown) and identical(@settled, old @shown)

  @settled = @shown
}

// Ends the drag, and goes back to how the connector was before it.
pub fn Connector.cancel(edit self) {
  claim identical(@shown, old @settled) and identical(@settled, old @settled)

  @shown = @settled
}

pub fn Connector.source(self) -> End { @shown.source }

pub fn Connector.target(self) -> End { @shown.target }

// The sides of their boxes that the ends are on now, which say how to draw an arrowhead.
pub fn Connector.source_side(self) -> Side { @shown.source_side }

pub fn Connector.target_side(self) -> Side { @shown.target_side }

// The line to draw: the source's attachment point, each corner, and the target's attachment point.
pub fn Connector.points(self) -> [Point] {
  claim result.size >= 2 and is_tidy(result)
  claim is_attached(@source(), Port { point: result[0], side: @source_side() })
  claim is_attached(@target(), Port { point: result[result.size - 1], side: @target_side() })

  @shown.path.points
}
