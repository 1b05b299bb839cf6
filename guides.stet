// A connector seen as the lines that its segments run along. Edits are made to these, and the
// router then turns them back into a route.

import ./geometry { Area, Line, Side, Span }
import ./path { Segment }
import ./route { Run }
import ./totals { plus }

// The stretch of its line that a hand-placed segment takes up, and which way it runs from the
// source.
//
// A place is the stretch that such a segment took up when the drag began, so one that was joined
// from several has the place of each. `span` can't stand in for them, since an edit may be routed
// twice, and the first route moves the segment along its line.
internal data Extent { span: Span, heading: Side, places: List<Span> } where places.size > 0

internal fn Extent.of(segment: Segment) -> Extent {
  Extent { span: segment.span(), heading: segment.heading(), places: [segment.span()] }
}

// Its places taken as one, with whatever lies between them.
internal fn Extent.place(self) -> Span {
  var whole = @places[0]
  for place in @places[1..] { whole = whole.joined(place) }
  whole
}

fn Extent.joined(self, later: Extent) -> Extent {
  Extent { span: @span.joined(later.span), heading: @heading, places: @places + later.places }
}

// The least that a segment has to cover to touch all of its places, unless they share a point.
fn Extent.bridge(self) -> Span? {
  (low, high) =
    (try @places.map(place => place.high).min(), try @places.map(place => place.low).max())
  if low < high { Span { low, high } } else { none }
}

// The router has to run along a line that was placed by hand, and only prefers any other. Only a
// hand-placed one has `placed`.
internal data Guide { line: Line, placed: Extent? = none }

internal fn Guide.is_hand_placed(self) -> Bool { @placed is not none }

internal fn Guide.of(run: Run) -> Guide {
  Guide { line: run.line(), placed: if run.is_hand_placed { Extent.of(run.segment) } else { none } }
}

// Returns a guide for each of the hand-placed segments that this one was joined from.
fn Guide.split(self) -> List<Guide> {
  claim if @is_hand_placed() { has_placed_guide(result, @line) }

  extent = @placed else return [self]
  if extent.places.size == 1 { return [self] }
  extent.places.map(place => Guide {
    line: @line,
    placed: Extent { span: place, heading: extent.heading, places: [place] },
  })
}

// Gives a hand-placed guide the places of the nearest one on its line among these.
internal fn Guide.with_places_from(self, earlier: [Guide]) -> Guide {
  claim result.line == @line and result.is_hand_placed() == @is_hand_placed()

  extent = @placed else return self
  on_line = earlier.filter(guide => guide.line == @line).filter_map(guide => guide.placed)
  nearest = on_line.min_by(other => other.place().distance_to(extent.span)) else return self
  Guide { ..self, placed: Extent { ..extent, places: nearest.places } }
}

// A hand-placed segment, as the router sees it.
internal data Pin { line: Line, extent: Extent }

internal fn Guide.pin(self) -> Pin? { Pin { line: @line, extent: try @placed } }

// Where its place is in the diagram.
internal fn Pin.place_area(self) -> Area { @line.area(@extent.place()) }

// The part of a route from one hand-placed segment up to the next.
internal data Leg {
  // The first leg has none, and starts at the source.
  pin: Pin?,
  // Its guides' lines, with the pin's first.
  lines: List<Line> = [],
  // Whether its pin has to touch each of its places, whatever that costs.
  is_anchored: Bool = false,
}

internal fn Leg.places_to_touch(self) -> [Span] {
  if @is_anchored and @pin is some(pin) { pin.extent.places } else { [] }
}

// A route may have to join or leave the pin at an end of one of those.
internal fn Leg.lines_across_places(self) -> List<Line> {
  axis = @pin?.line.axis.other() else return []
  @places_to_touch()
    .flat_map(place => [Line { axis, at: place.low }, Line { axis, at: place.high }])
}

// A leg's search costs the square of its number of lines. No good route has this many in one leg.
const max_lines = 10

// Every leg but the first has a pin.
internal spec fn are_legs(legs: [Leg]) -> Bool {
  legs.size >= 1
    and legs[0].pin is none
    and legs.all(leg => leg.lines.size <= max_lines)
    and every i in 1..legs.size {
      legs[i].pin is some(pin) and legs[i].lines.first() == pin.line
    }
}

internal spec fn has_pin(legs: [Leg], line: Line) -> Bool {
  any leg in legs { leg.pin?.line == line }
}

internal fn legs_of(guides: [Guide]) -> List<Leg> {
  claim are_legs(result)
  claim every guide in guides {
    if guide.is_hand_placed() { has_pin(result, guide.line) }
  }

  shared = shared_lines(guides)
  var found: List<Leg> = [Leg { pin: none }]
  for guide in guides {
    if guide.pin() is some(pin) {
      // Only their places tell apart segments on one line, so one that left its own would be lost.
      is_anchored = shared.has(pin.line) or pin.extent.places.size > 1
      found.push(Leg { pin, is_anchored })
    }

    // A saved connector may have any number of guides in a leg. This keeps those at each end.
    edit lines = found[found.size - 1].lines
    lines.push(guide.line)
    if lines.size > max_lines { _ = lines.remove(max_lines / 2) }
  }

  found
}

// The lines that have more than one hand-placed guide.
fn shared_lines(guides: [Guide]) -> Set<Line> {
  var seen = Set<Line>(), shared = Set<Line>()
  for guide in guides {
    if guide.is_hand_placed() and not seen.add(guide.line) { shared.add(guide.line) }
  }

  shared
}

// Joins hand-placed guides on one line, where there's only a detour between them. They stay apart
// if something is in the way of a segment that would touch all of their places.
internal fn united(guides: [Guide], is_blocked: fn(Line, Span) -> Bool) -> List<Guide> {
  claim every guide in guides {
    if guide.is_hand_placed() { has_placed_guide(result, guide.line) }
  }

  var kept = List<Guide>(), last_placed: Size = 0
  for guide in guides.flat_map(each => each.split()) {
    if guide.placed is some(extent) {
      if edit kept.get(last_placed) is some(last)
          and last.line == guide.line
          and last.placed?.joined(extent) is some(both)
          and not (both.bridge() is some(bridge) and is_blocked(guide.line, bridge)) {
        last.placed = both
        kept.push(Guide { line: guide.line })
        continue
      }

      last_placed = kept.size
    }

    kept.push(guide)
  }

  kept
}

// Whether this leg of a route begins with this run, given that the leg before it has begun.
internal fn begins_leg(run: Run, legs: [Leg], leg: Int) -> Bool {
  run.is_hand_placed and legs.get(leg)?.pin?.line == run.line()
}

// The distance of each leg's hand-placed segment from its place, in the legs that a route was found
// for.
internal fn distances_from_places(runs: [Run], legs: [Leg]) -> List<Int> {
  claim result.size == legs.size

  spans = spans_of_pins(runs, legs)
  List.filled_by(legs.size, n => {
    pin = legs[n].pin else return 0
    spans.get(n - 1)?.distance_to(pin.extent.place()) else 0
  })
}

internal fn distance_from_places(runs: [Run], legs: [Leg]) -> Int {
  var total = 0
  for distance in distances_from_places(runs, legs) { total = plus(total, distance) }
  total
}

// The stretch that a route has of each pin's line, from its first piece to its last.
fn spans_of_pins(runs: [Run], legs: [Leg]) -> List<Span> {
  var spans = List<Span>()
  for run in runs {
    if begins_leg(run, legs, spans.size + 1) {
      spans.push(run.segment.span())
    } else if run.is_hand_placed and edit spans.last() is some(span) {
      span = span.joined(run.segment.span())
    }
  }

  spans
}

// Whether this leg's pin meets the next one directly.
internal fn ends_at_a_corner(legs: [Leg], leg: Size) -> Bool {
  legs.get(leg) is some(own)
    and legs.get(leg + 1)?.pin is some(next)
    and own.has_corner_with(next.line)
}

// Whether this leg's pin meets the next one directly, at a bend that was placed by hand.
internal fn Leg.has_corner_with(self, next_pin: Line) -> Bool {
  @pin is some(pin) and pin.line.axis != next_pin.axis and @lines.last() == pin.line
}

// Puts the end segments on new lines. One that was placed by hand stays, and bends will be added.
internal fn stretched(guides: [Guide], first: Guide, last: Guide) -> List<Guide> {
  require guides.size > 0

  from = if guides[0].is_hand_placed() { 0 } else { 1 }
  to = if guides[guides.size - 1].is_hand_placed() { guides.size } else { guides.size - 1 }
  [first] + guides[from..max(from, to)] + [last]
}

// Some segment's neighbors line up, and this line is across and between two that do.
internal spec fn may_dissolve(lines: [Line], line: Line) -> Bool {
  opaque
  (any i in 2..lines.size { lines[i - 2] == lines[i] })
    and any i in 0..lines.size { lines[i] == line and is_enclosed(lines, i) }
}

spec fn is_enclosed(lines: [Line], i: Int) -> Bool {
  require 0 <= i < lines.size

  any before in 0..i {
    any after in i + 1..lines.size {
      lines[before] == lines[after] and lines[after].axis != lines[i].axis
    }
  }
}

internal spec fn has_placed_guide(guides: [Guide], line: Line) -> Bool {
  any guide in guides { guide.is_hand_placed() and guide.line == line }
}

// Drops each segment whose neighbors line up, since nothing is left of it, and joins the neighbors.
internal fn dissolved(guides: [Guide]) -> List<Guide> {
  spec lines = guides.map(guide => guide.line)

  claim every guide in guides {
    if guide.is_hand_placed() {
      has_placed_guide(result, guide.line) or may_dissolve(lines, guide.line)
    }
  }

  var kept = List<Guide>()

  // Where each of those was among the guides.
  spec var indexes: [Int] = []
  for done, guide in guides {
    invariant indexes.size == kept.size
    invariant every i in 0..kept.size {
      0 <= indexes[i] < done and lines[indexes[i]] == kept[i].line
    }

    invariant every i in 1..kept.size { indexes[i - 1] < indexes[i] }
    invariant kept == guides[..done] or any i in 2..lines.size { lines[i - 2] == lines[i] }
    invariant every each in guides[..done] {
      if each.is_hand_placed() {
        has_placed_guide(kept, each.line) or may_dissolve(lines, each.line)
      }
    }

    if kept.size < 2
        or kept[kept.size - 2].line != guide.line
        or kept[kept.size - 1].line.axis == guide.line.axis {
      kept.push(guide)
      spec indexes = indexes + [done]
      continue
    }

    prove lines[indexes[kept.size - 2]] == lines[done]
      and is_enclosed(lines, indexes[kept.size - 1])
    kept.truncate(kept.size - 1)
    spec indexes = indexes[..kept.size]
    edit joined = kept[kept.size - 1]
    if guide.placed is some(extent) { joined.placed = joined.placed?.joined(extent) else extent }
  }

  kept
}
