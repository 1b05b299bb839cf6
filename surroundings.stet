// The obstacles that a search knows of: what it costs to run into them or near them, and which
// lines lead round them.

import ./geometry { Area, Axis, Coordinate, Line, Rect, Span }
import ./terrain { Terrain }
import ./totals { plus }

// What a route runs into. The fields are compared in this order, and all before the margin.
internal data Toll {
  // The length that's inside obstacles, or on their outlines.
  inside: Int = 0,
  // How often it runs into them. That may take no length, as when an obstacle has no thickness.
  entries: Int = 0,
}

pub Toll is Ordered

// An obstacle, and the area around it that a route should stay out of.
type Zone { box: Area, margin: Area }

// The stretch of this line that's too near the box.
fn Zone.too_near(self, line: Line) -> Span? {
  if @margin.along(line.axis.other()).has_inside(line.at) { @margin.along(line.axis) } else { none }
}

internal type Surroundings {
  zones: List<Zone>,
  // The lines to search, besides the terrain's.
  pub readonly lines: List<Line>,
}

// If it `may_hug`, a route can run as close to any box as it has to.
internal fn Surroundings.new(terrain: Terrain, known: [Rect], may_hug: Bool) -> Surroundings {
  zones = known.map(box => Zone { box: box.area(), margin: box.widened(terrain.margin) })
  var outlines = zones.map(zone => zone.margin)
  if may_hug {
    own = [terrain.source.box, terrain.target.box]
    outlines += own.map(box => box.area()) + (known + own).map(box => box.widened(1))
  }

  Surroundings { zones, lines: outlines.flat_map(outline => outline.edges()) }
}

// What lies along one line.
internal type Track {
  // The stretches that are in obstacles. None of them meet.
  blocked: List<Span>,
  // The stretch that's too near each obstacle.
  crowded: List<Span>,
}

internal fn Surroundings.track(self, line: Line) -> Track {
  Track {
    blocked: merged(@zones.filter_map(zone => zone.box.on(line))),
    crowded: @zones.filter_map(zone => zone.too_near(line)),
  }
}

fn merged(spans: [Span]) -> List<Span> {
  var found = List<Span>()
  for span in spans.sorted_by(span => span.low) {
    if edit found.last() is some(last) and last.meets(span) {
      last = last.joined(span)
    } else {
      found.push(span)
    }
  }

  found
}

// Adds the toll for a stretch of the track. `paid` is where the route had got to before it, unless
// the route begins here.
internal fn Toll.add(edit self, track: Track, span: Span, paid: Coordinate?) {
  for stretch in track.blocked {
    @inside = plus(@inside, span.overlap(stretch))
    if enters(span, stretch, paid) { @entries = plus(@entries, 1) }
  }
}

fn enters(span: Span, stretch: Span, paid: Coordinate?) -> Bool {
  span.meets(stretch) and not (paid is some(at) and stretch.has(at))
}

// How much of this stretch is too near an obstacle.
internal fn Track.crowding(self, span: Span) -> Int {
  var total = 0
  for stretch in @crowded { total = plus(total, span.overlap(stretch)) }
  total
}
