// Plays a short editing session, and prints it as an SVG picture with a panel for each step.

import elbow { Connector, End, Point, Rect, Share }
import markup

const columns = 3
const panel_width = 480
const panel_height = 360

fn box(x: Int, y: Int) -> Rect { Rect { x, y, width: 90, height: 60 } }

// An editor calls a `drag_` method whenever the pointer moves, and `release` when it's let go.
fn drag_segment(edit connector: Connector, segment: Int, pointer: Point) {
  handle = connector.handles()[segment]
  connector.drag_segment(handle, pointer)
  connector.release()
}

fn drag_target(edit connector: Connector, to: Rect) {
  connector.drag_boxes(connector.source().box, to)
  connector.release()
}

fn main() {
  // The source is fixed to the middle of its right side, and the target floats.
  source = End { box: box(30, 110), attachment: :fixed(:right, Share { part: 1, whole: 2 }) }
  var connector = Connector(source, End { box: box(350, 150) })
  var story: List<(Text, Connector)> = [("A new connector", connector)]

  drag_segment(edit connector, 1, Point { x: 290, y: 160 })
  story.push(("The middle slides sideways", connector))

  drag_segment(edit connector, 0, Point { x: 200, y: 70 })
  story.push(("Pulling an end segment adds bends", connector))

  drag_target(edit connector, box(370, 270))
  story.push(("A box moves, and the work stays", connector))

  drag_target(edit connector, box(130, 270))
  story.push(("The floating end changes sides", connector))

  connector.drag_label(Point { x: 310, y: 130 })
  connector.release()
  story.push(("The label is dragged", connector))

  drag_segment(edit connector, 2, Point { x: 200, y: 143 })
  story.push(("Bends that line up dissolve", connector))

  // This drag is shown twice before it's released.
  connector.drag_boxes(source.box, box(275, 250))
  story.push(("A box on the segment's line bends it", connector))
  connector.drag_boxes(source.box, box(370, 40))
  story.push(("The box moves on, and the bends go", connector))
  connector.release()

  // The diagram's other boxes are obstacles. This is one drag too.
  connector.drag_obstacles([Rect { x: 160, y: 120, width: 50, height: 70 }])
  story.push(("Another box is in the way", connector))
  connector.drag_obstacles([Rect { x: 265, y: 105, width: 50, height: 60 }])
  story.push(("A hand-placed segment stays, and hits it", connector))
  connector.release()

  connector.reset()
  story.push(("A reset goes round it", connector))

  Console.print(picture(story).text())
}

fn picture(story: [(Text, Connector)]) -> Html {
  var panels = List<Html>()
  for i, (caption, connector) in story {
    (x, y) = (i % columns * panel_width, i / columns * panel_height)
    panels.push("""
      <g transform="translate({x} {y})">{panel("{i + 1}. {caption}", connector)}</g>
      """)
  }

  (width, height) = (columns * panel_width, story.size.ceil_div(columns) * panel_height)
  """
    <svg xmlns="http://www.w3.org/2000/svg" viewBox="0 0 {width} {height}" font-family="sans-serif">{panels}</svg>
    """
}

fn panel(caption: Str, connector: Connector) -> Html {
  boxes: List<Html> = [connector.source().box, connector.target().box].map(draw_box)
  obstacles: List<Html> = List.filled_by(connector.obstacles().size, i => {
    draw_obstacle(connector.obstacles()[i], is_hit: connector.hits().has(i))
  })

  handles: List<Html> = connector.handles().map(draw_handle)
  points = connector.points().map(point => "{point.x},{point.y}").join(" ")
  label = connector.label().point
  """
    <rect width="{panel_width}" height="{panel_height}" fill="white" stroke="lightgray"/>
    <text x="16" y="28" font-size="17">{caption}</text>
    {obstacles}
    {boxes}
    <polyline points="{points}" fill="none" stroke="black" stroke-width="2"/>
    {handles}
    <text x="{label.x + 8}" y="{label.y - 8}" font-size="14" fill="seagreen">label</text>
    """
}

fn draw_box(rect: Rect) -> Html {
  """
    <rect x="{rect.x}" y="{rect.y}" width="{rect.width}" height="{rect.height}" fill="aliceblue" stroke="steelblue"/>
    """
}

fn draw_obstacle(rect: Rect, is_hit: Bool) -> Html {
  (fill, stroke) = if is_hit { ("mistyrose", "crimson") } else { ("whitesmoke", "gray") }
  """
    <rect x="{rect.x}" y="{rect.y}" width="{rect.width}" height="{rect.height}" fill="{fill}" stroke="{stroke}"/>
    """
}

fn draw_handle(handle: elbow.Handle) -> Html {
  color = if handle.is_hand_placed { "darkorange" } else { "white" }
  """
    <circle cx="{handle.point.x}" cy="{handle.point.y}" r="5" fill="{color}" stroke="black"/>
    """
}
