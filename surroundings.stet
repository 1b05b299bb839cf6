// The obstacles that a search knows of: what it costs to run into them or near them, and which
// lines lead round them.

import ./budget { Budget, Spent }
import ./geometry { Area, Coordinate, Line, Point, Rect, Side, Span, everywhere }
import ./obstacles { Obstacles }
import ./prices
import ./terrain { Terrain }
import ./totals { Count, counted, plus, too_large }
import ./zones { Passage, Zone }

// How near to boxes a route may come.
internal type Manner =
  // It keeps its margins and avoids narrow gaps, whatever that costs in bends.
  | spacious
  // It takes the fewest bends, down the middle of any gap. That's far less work.
  | close
  // The same, but it may also run right beside a box.
  | tight

// Then no gap is narrow, and the fewest bends rank before the margins.
internal fn Manner.runs_close(self) -> Bool { self != :spacious }

// How much crowding a route may have.
internal type Allowance = Int where it >= 0

internal type Surroundings {
  zones: List<Zone>,
  // The connector's own boxes share their gaps with obstacles too.
  own: List<(Rect, Zone)>,
  narrows: Set<Area>,
  // The lines to search, besides the terrain's, and the stretch of each that's worth searching.
  pub readonly ways: Map<Line, Span> = Map(),
  // The tracks that have been worked out ahead, to save time.
  tracks: Map<Line, Track> = Map(),
  // The work of a step goes by how much lies along its track.
  pub readonly most_on_a_track: Size = 0,
}

// `known` is some of `all` the obstacles.
internal fn Surroundings.new(
  terrain: Terrain,
  known: [Rect],
  all: Obstacles,
  manner: Manner,
  edit budget: Budget,
) -> Surroundings fails Spent {
  (own_boxes, margin) = (terrain.own_boxes(), terrain.margin)
  neighbors = own_boxes + all.boxes
  budget.spend(known.size + 2, prices.zone(neighbors.size, all.pins.size))
  places = all.pins.map(pin => pin.place_area())
  var zones = known.map(box => {
    var zone = Zone(box, neighbors, margin)
    for i, pin in all.pins {
      if places[i].meets(box.widened(margin - 1)) { zone.make_room_for(pin.line) }
    }

    zone
  })

  for edit zone in zones {
    budget.spend(zone.gaps.size + zone.narrows.size, prices.gap(all.pins.size))
    if manner.runs_close() { zone = zone.shrunk() }
  }

  // Like the terrain, these make room for a hand-placed line wherever its segment is.
  own = own_boxes.map(box => {
    var zone = Zone(box, all.boxes, margin)
    for pin in all.pins { zone.make_room_for(pin.line) }
    (box, zone)
  })

  var narrows = Set.of(zones.flat_map(zone => zone.narrows))
  narrows.retain(gap => not places.any(place => place.meets(gap)))
  Surroundings { zones, own, narrows }
}

// Whether a segment hits this obstacle, or is in a narrow gap beside it.
internal fn takes_toll(box: Rect, segment: Area, terrain: Terrain, all: Obstacles) -> Bool {
  if not segment.meets(box.widened(terrain.margin)) { return false }
  zone = Zone(box, terrain.own_boxes() + all.boxes, terrain.margin)
  segment.meets(zone.box) or zone.narrows.any(gap => segment.meets(gap))
}

// Whether this line is along an obstacle's margin, or down the middle of one of its gaps.
internal fn Surroundings.has_way(self, line: Line) -> Bool {
  @zones.any(zone => zone.ways().any(((way, _)) => way == line))
}

// Adds each obstacle's lines, as far as a route could follow them with this much crowding. Most
// soon run into another obstacle, so a large diagram's grid has few crossings.
internal fn Surroundings.add_ways_round(edit self, allowance: Allowance, edit budget: Budget)
    fails Spent {
  @add_ways(
    @zones.flat_map(zone => zone.ways()),
    track => merged(track.crowded),
    allowance,
    edit budget,
  )
}

// The same, for a route that runs close to boxes, so that only an obstacle itself ends a line. It
// also adds the lines that are right beside the `hugged` ones.
internal fn Surroundings.add_close_ways(edit self, hugged: [Rect], edit budget: Budget)
    fails Spent {
  ways = @zones.flat_map(zone => zone.ways()) + hugged.flat_map(box => box.widened(1).edges())
  @add_ways(ways, track => track.blocked, 0, edit budget)
}

fn Surroundings.add_ways(
  edit self,
  ways: [(Line, Span)],
  in_the_way: fn(Track) -> List<Span>,
  allowance: Allowance,
  edit budget: Budget,
) fails Spent {
  var needed = Map<Line, Span>()
  for (line, stretch) in ways {
    edit whole = needed.get_or_insert(line, stretch)
    whole = whole.joined(stretch)
  }

  @survey(needed.keys(), edit budget)
  for line, track in @tracks {
    stretch = needed.get(line) else continue
    spans = in_the_way(track)
    high = farthest(stretch.high, spans, allowance)
    low = -farthest(-stretch.low, spans.reversed().map(span => span.mirrored()), allowance)
    @ways[line] = Span.between(low, high)
  }
}

// How far up from here a route can go, if it may cover this much of these spans, which are in
// order.
fn farthest(from: Coordinate, spans: [Span], allowance: Allowance) -> Coordinate {
  var left: Allowance = allowance
  for span in spans {
    ahead = span.overlap(Span { ..everywhere, low: from })
    if ahead > left { return span.high - ahead + left }
    left -= ahead
  }

  everywhere.high
}

// Adds the lines that let a route run as close as it has to, to these obstacles and its own boxes.
internal fn Surroundings.add_ways_beside(
  edit self,
  boxes: [Rect],
  terrain: Terrain,
  edit budget: Budget,
) fails Spent {
  outlines = (terrain.own_boxes() + boxes).flat_map(box => [box.area(), box.widened(1)])
  for (line, _) in outlines.flat_map(outline => outline.edges()) { @ways[line] = everywhere }

  // The soonest that it can turn back is one step to the side of a port.
  for line in (terrain.source.ports() + terrain.target.ports()).map(port => port.line()) {
    for at in [line.at - 1, line.at + 1].filter_map(at => Coordinate.of(at)) {
      @ways[Line { ..line, at }] = everywhere
    }
  }

  @survey(@ways.keys(), edit budget)
}

// What lies along one line.
internal type Track {
  line: Line,
  // The stretches that are in obstacles. None of them meet.
  blocked: List<Span>,
  narrows: List<Span>,
  // The stretch that's too near each obstacle.
  crowded: List<Span>,
  // The most that could be too near each of the connector's own boxes. The terrain has the last
  // word.
  near_own: List<(Rect, Span)>,
  passages: List<Passage>,
}

// Works out the tracks of lines that a search is going to use.
internal fn Surroundings.survey(edit self, lines: [Line], edit budget: Budget) fails Spent {
  var gaps: Size = 0
  for zone in @zones { gaps = Size.of(gaps + zone.gaps.size) else too_large() }
  for line in lines {
    if @tracks.has(line) { continue }
    budget.spend(1, prices.track(@zones.size, gaps, @narrows.size))
    track = @track(line)
    size = track.blocked.size + track.narrows.size + track.crowded.size + track.passages.size
    budget.spend(size, prices.track_item)
    @most_on_a_track = max(@most_on_a_track, Size.of(size) else too_large())
    @tracks[line] = track
  }
}

internal fn Surroundings.with_track(self, line: Line, use: fn(Track)) {
  if @tracks.get(line) is some(track) { use(track) } else { use(@track(line)) }
}

fn Surroundings.track(self, line: Line) -> Track {
  Track {
    line,
    blocked: merged(@zones.filter_map(zone => zone.box.on(line))),
    narrows: @narrows.filter_map(area => area.on(line)),
    crowded: @zones.filter_map(zone => zone.too_near(line)),
    near_own: @own.filter_map(((box, zone)) => (box, try zone.too_near(line))),
    passages: @zones.filter_map(zone => zone.passage(line))
      + @own.filter_map(((_, zone)) => zone.passage(line)),
  }
}

fn merged(spans: [Span]) -> List<Span> {
  var found = List<Span>()
  for span in spans.sorted_by(span => span.low) {
    if edit found.last() is some(last) and last.meets(span) {
      last = last.joined(span)
    } else {
      found.push(span)
    }
  }

  found
}

// Returns how much of this stretch is in obstacles, and how many times it enters one. `paid` is
// where the route had got to before it, unless the route begins here.
internal fn Track.blockage(self, span: Span, paid: Coordinate?) -> (Int, Count) {
  var inside = 0, entries: Count = 0
  for stretch in @blocked {
    inside = plus(inside, span.overlap(stretch))
    if enters(span, stretch, paid) { entries = counted(entries) }
  }

  (inside, entries)
}

// How many narrow gaps it enters.
internal fn Track.squeezes(self, span: Span, paid: Coordinate?) -> Size {
  @narrows.count(stretch => enters(span, stretch, paid))
}

fn enters(span: Span, stretch: Span, paid: Coordinate?) -> Bool {
  span.meets(stretch) and not (paid is some(at) and stretch.has(at))
}

// How much of this stretch is too near a box, for a route that's heading this way.
internal fn Track.crowding(self, span: Span, heading: Side, terrain: Terrain) -> Int {
  var total = 0
  for stretch in @crowded { total = plus(total, span.overlap(stretch)) }
  for (box, near) in @near_own {
    if span.meets(near) {
      total = plus(total, terrain.crowding_by(box, @line, span.shared_or_gap(near), heading))
    }
  }

  total
}

// The middle of a gap is only let off for a segment that passes between the two boxes. This is the
// crowding for one that runs away from them, from a corner in this direction.
internal fn Track.crowding_from(self, corner: Point, heading: Side) -> Int {
  var total = 0
  for passage in @passages { total = plus(total, passage.misuse(corner, heading)) }
  total
}
