// A connector seen as the lines that its segments run along. Edits are made to these, and the
// router then turns them back into a route.

import ./ends { Port }
import ./geometry { Line, Side, Span }
import ./path { Segment }
import ./route { Run }
import ./surroundings { Surroundings }
import ./totals { plus }

// The stretch of its line that a segment takes up, and which way it runs from the source. `place`
// is the stretch that it took up when the drag began, which only differs if an edit is routed
// twice.
internal data Extent { span: Span, heading: Side, place: Span }

internal fn Extent.of(segment: Segment) -> Extent {
  Extent { span: segment.span(), heading: segment.heading(), place: segment.span() }
}

fn Extent.joined(self, later: Extent) -> Extent {
  Extent { ..self, span: @span.joined(later.span), place: @place.joined(later.place) }
}

// The router has to run along a line that was placed by hand, and only prefers any other. Only a
// hand-placed one has `placed`.
internal data Guide { line: Line, placed: Extent? = none }

internal fn Guide.is_hand_placed(self) -> Bool { @placed is not none }

internal fn Guide.of(run: Run) -> Guide {
  Guide { line: run.line(), placed: if run.is_hand_placed { Extent.of(run.segment) } else { none } }
}

// Gives a hand-placed guide the place of the one on its line among these.
internal fn Guide.with_place_from(self, earlier: [Guide]) -> Guide {
  claim result.line == @line and result.is_hand_placed() == @is_hand_placed()

  extent = @placed else return self
  pin = legs(earlier).filter_map(leg => leg.pin).first_where(pin => pin.line == @line)
    else return self
  Guide { ..self, placed: Extent { ..extent, place: pin.extent.place } }
}

// A hand-placed segment, as the router sees it.
internal data Pin { line: Line, extent: Extent }

// The part of a route from one hand-placed segment up to the next. The first leg has no pin, and
// starts at the source. `lines` are its guides, with the pin first. `lanes` are extra lines
// that it may use to avoid a loop. If it `is_tethered`, it pays for the distance from the pin's
// place. Its `surroundings` are the obstacles that it knows of.
internal data Leg {
  pin: Pin?,
  lines: List<Line> = [],
  lanes: List<Line> = [],
  is_tethered: Bool = false,
  surroundings: Surroundings? = none,
  // If it has any of these, its search looks toward them first. That changes which route wins a
  // tie.
  aims: List<Port> = [],
  // Whether it pays for meeting the route so far.
  is_wary: Bool = false,
  // If it has these, it also pays for starting anywhere but the first, and for passing the second.
  ports: (Port, Port)? = none,
}

// A leg's search costs the square of its number of lines. No good route has this many in one leg.
const max_lines = 10

// Every leg but the first has a pin, which isn't on the same line as the one before it.
internal spec fn are_legs(legs: [Leg]) -> Bool {
  legs.size >= 1
    and legs[0].pin is none
    and legs.all(leg => leg.lines.size <= max_lines)
    and every i in 1..legs.size {
      legs[i].pin is some(pin)
        and legs[i].lines.first() == pin.line
        and legs[i - 1].pin?.line != pin.line
    }
}

// The legs only differ in what the search may use or has to pay.
internal spec fn have_same_pins(a: [Leg], b: [Leg]) -> Bool {
  a.size == b.size and every i in 0..a.size { a[i].pin == b[i].pin and a[i].lines == b[i].lines }
}

spec fn has_pin(legs: [Leg], line: Line) -> Bool {
  any leg in legs { leg.pin?.line == line }
}

internal fn legs(guides: [Guide]) -> List<Leg> {
  claim are_legs(result)
  claim every guide in guides {
    if guide.is_hand_placed() { has_pin(result, guide.line) }
  }

  var found: List<Leg> = [Leg { pin: none }]
  for guide in guides {
    if guide.placed is some(extent) {
      // Pieces of one line with only a detour between them count as one pin.
      if edit found[found.size - 1].pin is some(pin) and pin.line == guide.line {
        pin.extent = pin.extent.joined(extent)
      } else {
        found.push(Leg { pin: Pin { line: guide.line, extent } })
      }
    }

    // A saved connector may have any number of guides in a leg. This keeps those at each end.
    edit lines = found[found.size - 1].lines
    lines.push(guide.line)
    if lines.size > max_lines { _ = lines.remove(max_lines / 2) }
  }

  found
}

// The total distance of a route's hand-placed segments from their places, in the legs that it was
// found for.
internal fn distance_from_places(runs: [Run], wanted: [Leg]) -> Int {
  found = legs(runs.map(Guide.of))
  var total = 0
  for i, leg in wanted {
    if leg.pin is some(pin) and found.get(i)?.pin is some(now) {
      total = plus(total, now.extent.span.distance_to(pin.extent.place))
    }
  }

  total
}

// Whether this leg's pin meets the next one directly, at a bend that was placed by hand.
internal fn Leg.has_corner_with(self, next_pin: Line) -> Bool {
  @pin is some(pin) and pin.line.axis != next_pin.axis and @lines.last() == pin.line
}

// Puts the end segments on new lines. One that was placed by hand stays, and bends will be added.
internal fn stretched(guides: [Guide], first: Guide, last: Guide) -> List<Guide> {
  require guides.size > 0

  from = if guides[0].is_hand_placed() { 0 } else { 1 }
  to = if guides[guides.size - 1].is_hand_placed() { guides.size } else { guides.size - 1 }
  [first] + guides[from..max(from, to)] + [last]
}

// Some segment's neighbors line up, and this line is across and between two that do.
internal spec fn may_dissolve(lines: [Line], line: Line) -> Bool {
  opaque
  (any i in 2..lines.size { lines[i - 2] == lines[i] })
    and any i in 0..lines.size { lines[i] == line and is_enclosed(lines, i) }
}

spec fn is_enclosed(lines: [Line], i: Int) -> Bool {
  require 0 <= i < lines.size

  any before in 0..i {
    any after in i + 1..lines.size {
      lines[before] == lines[after] and lines[after].axis != lines[i].axis
    }
  }
}

internal spec fn has_placed_guide(guides: [Guide], line: Line) -> Bool {
  any guide in guides { guide.is_hand_placed() and guide.line == line }
}

// Drops each segment whose neighbors line up, since nothing is left of it, and joins the neighbors.
internal fn dissolved(guides: [Guide]) -> List<Guide> {
  spec lines = guides.map(guide => guide.line)

  claim every guide in guides {
    if guide.is_hand_placed() {
      has_placed_guide(result, guide.line) or may_dissolve(lines, guide.line)
    }
  }

  var kept = List<Guide>()

  // Where each of those was among the guides.
  spec var places: [Int] = []
  for done, guide in guides {
    invariant places.size == kept.size
    invariant every i in 0..kept.size { 0 <= places[i] < done and lines[places[i]] == kept[i].line }
    invariant every i in 1..kept.size { places[i - 1] < places[i] }
    invariant kept == guides[..done] or any i in 2..lines.size { lines[i - 2] == lines[i] }
    invariant every each in guides[..done] {
      if each.is_hand_placed() {
        has_placed_guide(kept, each.line) or may_dissolve(lines, each.line)
      }
    }

    if kept.size < 2
        or kept[kept.size - 2].line != guide.line
        or kept[kept.size - 1].line.axis == guide.line.axis {
      kept.push(guide)
      spec places = places + [done]
      continue
    }

    prove lines[places[kept.size - 2]] == lines[done] and is_enclosed(lines, places[kept.size - 1])
    kept.truncate(kept.size - 1)
    spec places = places[..kept.size]
    edit joined = kept[kept.size - 1]
    if guide.placed is some(extent) { joined.placed = (joined.placed else extent).joined(extent) }
  }

  kept
}
