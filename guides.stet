// A connector seen as the lines that its segments run along. Edits are made to these, and the
// router then turns them back into a route.

import ./geometry { Line }

// The router has to run along a line that was placed by hand, and only prefers any other.
internal data Guide { line: Line, is_hand_placed: Bool = false }

// The part of a route from one hand-placed segment up to the next. The first leg has no pin, and
// starts at the source. `lines` are all of its guides, with the pin first.
internal data Leg { pin: Line?, lines: List<Line> = [] }

internal fn legs(guides: [Guide]) -> List<Leg> {
  var found: List<Leg> = [Leg { pin: none }]
  for guide in guides {
    // Pieces of one line with only a detour between them count as one pin.
    if guide.is_hand_placed and found[found.size - 1].pin != guide.line {
      found.push(Leg { pin: guide.line })
    }

    found[found.size - 1].lines.push(guide.line)
  }

  found
}

// Whether this leg's pin meets the next one directly, at a bend that was placed by hand.
internal fn Leg.has_corner_with(self, next_pin: Line) -> Bool {
  @pin is some(pin) and pin.axis != next_pin.axis and @lines.last() == pin
}

// Puts the end segments on new lines. One that was placed by hand stays, and bends will be added.
internal fn stretched(guides: [Guide], first: Guide, last: Guide) -> List<Guide> {
  var moved: List<Guide> = [first]
  for i, guide in guides {
    if guide.is_hand_placed or 0 < i < guides.size - 1 { moved.push(guide) }
  }

  moved + [last]
}
