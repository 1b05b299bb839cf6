// Compares connectors among obstacles with slow searches that try every unit step of a small world.
// They follow the rules in NOTES.md, and share no code with the router.
//
// Nothing is hand-placed. The search for less harm has up to 12 obstacles, leaves out routes
// through the connector's own boxes, and only judges narrow gaps where nothing is hit. The search
// for margins has up to 5, and the connector's own boxes are more than two margins apart.

import elbow { Connector, End, Options, Point, Rect }
import random
import ./helpers { at, random_end, random_obstacles, random_self_connector, rect }
import ./rules {
  Exit, avoids_loops, counted, exits, expect_hits_listed, expect_no_forbidden_loop, expect_sound,
  gap_between, is_in, length, point_of, reversed, runs_through, turns, walked, with_margin,
}

const world = 12

// Nothing is beyond this, not even a margin.
fn is_in_reach(exit: Exit) -> Bool { -7 <= exit.x <= world + 13 and -7 <= exit.y <= world + 13 }

// The space between each obstacle and any box that's less than one margin from it.
fn narrow_gaps(connector: Connector) -> List<Rect> {
  boxes = counted(connector) + [connector.source().box, connector.target().box]
  var gaps = List<Rect>()
  for a in counted(connector) {
    for b in boxes.filter(b => 0 < gap_between(a, b) < connector.options.margin) {
      (left, right) = (max(a.x, b.x), min(a.x + a.width, b.x + b.width))
      (top, bottom) = (max(a.y, b.y), min(a.y + a.height, b.y + b.height))
      gaps.push(
        rect(min(left, right), min(top, bottom), (right - left).abs(), (bottom - top).abs())
      )
    }
  }

  gaps
}

// How far a route runs inside obstacles, whether it hits any, and whether it uses a narrow gap.
data Harm { inside: Int = 0, is_hit: Bool = false, is_squeezed: Bool = false }

Harm is Ordered

type Field { obstacles: List<Rect>, narrow_gaps: List<Rect> }

fn Field.after(self, harm: Harm, from: Point, to: Point) -> Harm {
  is_inside = @obstacles.any(box => is_in(from, box) and is_in(to, box))
  Harm {
    inside: harm.inside + if is_inside { 1 } else { 0 },
    is_hit: harm.is_hit or @obstacles.any(box => is_in(from, box) or is_in(to, box)),
    is_squeezed: harm.is_squeezed or @narrow_gaps.any(gap => is_in(from, gap) or is_in(to, gap)),
  }
}

fn Field.harm_of(self, points: [Point]) -> Harm {
  var harm = Harm {}, here = points[0]
  for corner in points {
    while here != corner {
      next = at(here.x + (corner.x - here.x).sign(), here.y + (corner.y - here.y).sign())
      harm = @after(harm, here, next)
      here = next
    }
  }

  harm
}

// Whether a route does less harm than `bound`. Any loop can be cut out of one, unless it's on an
// end.
fn Field.can_beat(self, bound: Harm, connector: Connector, start: Exit, goal: Exit) -> Bool {
  own = [connector.source().box, connector.target().box]
  ends: List<Point> = if avoids_loops(connector) { [point_of(start), point_of(goal)] } else { [] }
  if ends is [a, b] and a == b { return false }
  var todo: List<(Exit, Harm)> = [(start, Harm {})], seen = Set<(Exit, Harm)>()
  while todo.pop() is some((here, so_far)) {
    next = walked(here, 1)
    harm = @after(so_far, point_of(here), point_of(next))
    if harm >= bound or own.any(box => runs_through(point_of(here), point_of(next), box)) {
      continue
    }

    if next == reversed(goal) { return true }
    if ends.has(point_of(next)) or not is_in_reach(next) { continue }
    for way in [next] + turns(next) {
      if seen.add((way, harm)) { todo.push((way, harm)) }
    }
  }

  false
}

fn expect_least_harm(connector: Connector) {
  expect_sound(connector)
  expect_no_forbidden_loop(connector)
  expect_hits_listed(connector)
  field = Field { obstacles: counted(connector), narrow_gaps: narrow_gaps(connector) }
  var harm = field.harm_of(connector.points())

  // Where it has to hit something, the router also counts how often, before it counts narrow gaps.
  if harm.is_hit { harm.is_squeezed = false }
  for start in exits(connector.source()) {
    for goal in exits(connector.target()) {
      expect not field.can_beat(harm, connector, start, goal)
    }
  }
}

test "no route hits less, or does without a narrow gap" (seed: u64) {
  var rng = random.new(seed)
  options = Options { margin: 1 + rng.below(3) }
  var connector = if rng.below(4) == 0 {
    random_self_connector(edit rng, world, options)
  } else {
    Connector(random_end(edit rng, world), random_end(edit rng, world), options)
  }

  connector.drag_obstacles(random_obstacles(edit rng, world, 12))
  expect_least_harm(connector)
  connector.release()
  connector.drag_ends(connector.source(), random_end(edit rng, world))
  expect_least_harm(connector)
  connector.reset()
  expect_least_harm(connector)
}

// The margins of a connector's obstacles and own boxes. If it `is_lenient`, it also allows what the
// connector may do but needn't: use a gap beside its own box, and the second middle of an odd gap.
type Margins {
  obstacles: List<Rect>,
  narrow_gaps: List<Rect>,
  own: [Rect; 2],
  margin: Int,
  is_lenient: Bool,
}

// With x and y exchanged, so that a rule only has to be written for one axis.
fn flipped(box: Rect) -> Rect { rect(box.y, box.x, box.height, box.width) }

// The x of each line down the middle of the gap between boxes that are close and side by side.
fn middles(a: Rect, b: Rect, margin: Int) -> List<Int> {
  (left, right) = (min(a.x + a.width, b.x + b.width), max(a.x, b.x))
  room = right - left
  if room != gap_between(a, b) or room < 2 or room >= 2 * margin { return [] }
  [left + room / 2, right - room / 2]
}

// Whether an upright segment, given as a box with no width, keeps its margin from this box.
fn Margins.is_kept_upright(self, segment: Rect, box: Rect, neighbors: [Rect]) -> Bool {
  margin = @margin
  var zone = with_margin(box, margin)
  for other in neighbors {
    is_beside = other.y - margin <= segment.y + segment.height
      and segment.y <= other.y + other.height + margin
    is_wide = gap_between(box, other) >= margin
    ways = middles(box, other, margin)
    if is_beside and is_wide and ways.first_items(if @is_lenient { 2 } else { 1 }).has(segment.x) {
      return true
    }

    // It may come as far as the middle of a gap that's above or below the box.
    for y in middles(flipped(box), flipped(other), margin) {
      (top, bottom) = if y < box.y {
        (max(y, zone.y), zone.y + zone.height)
      } else {
        (zone.y, min(y, zone.y + zone.height))
      }

      zone = Rect { ..zone, y: top, height: bottom - top }
    }
  }

  not runs_through(at(segment.x, segment.y), at(segment.x, segment.y + segment.height), zone)
}

// An end's segment is let into the margin of the box that it's attached to.
fn Margins.are_kept(self, from: Point, to: Point, is_first: Bool, is_last: Bool) -> Bool {
  segment = rect(min(from.x, to.x), min(from.y, to.y), (from.x - to.x).abs(), (from.y - to.y).abs())
  shared: List<Rect> = if @is_lenient { @obstacles } else { [] }
  @narrow_gaps.all(gap => gap_between(segment, gap) > 0)
    and @obstacles.all(
      box => @is_kept(segment, box, if @is_lenient { @obstacles + @own } else { @obstacles })
    )
    and (is_first or @is_kept(segment, @own[0], shared))
    and (is_last or @is_kept(segment, @own[1], shared))
}

fn Margins.is_kept(self, segment: Rect, box: Rect, neighbors: [Rect]) -> Bool {
  if gap_between(segment, box) >= @margin { return true }
  if segment.width == 0 { return @is_kept_upright(segment, box, neighbors) }
  @is_kept_upright(flipped(segment), flipped(box), neighbors.map(flipped))
}

// The fewest bends of any route that keeps every margin, and the shortest length with that many.
fn Margins.best_possible(self, source: End, target: End) -> (Int, Int)? {
  var queue = Heap<((Int, Int), Exit?)>(), seen = Set<Exit>()
  for exit in exits(source) { queue.push(((0, 0), exit), (a, b) => a.0 < b.0) }
  loop {
    ((bends, so_far), way) = try queue.pop((a, b) => a.0 < b.0)
    here = way else return (bends, so_far)
    if bends > 0 and not seen.add(here) { continue }
    for steps in 1..world + 21 {
      end = walked(here, steps)
      if not is_in_reach(end) { break }
      is_last = exits(target).has(reversed(end))
      if not @are_kept(point_of(here), point_of(end), bends == 0, is_last) { continue }
      if is_last {
        queue.push(((bends, so_far + steps), none), (a, b) => a.0 < b.0)
        break
      }

      for next in turns(end).filter(next => not seen.has(next)) {
        queue.push(((bends + 1, so_far + steps), next), (a, b) => a.0 < b.0)
      }
    }
  }
}

test "a connector keeps every margin if it can, with the fewest bends and then least length" (
  seed: u64,
) {
  var rng = random.new(seed)
  margin = 1 + rng.below(3)
  var source = random_end(edit rng, world), target = random_end(edit rng, world)
  while gap_between(source.box, target.box) <= 2 * margin {
    (source, target) = (random_end(edit rng, world + 5), random_end(edit rng, world + 5))
  }

  connector =
    Connector(source, target, Options { margin }, random_obstacles(edit rng, world + 5, 5))
  expect_sound(connector)
  strict = Margins {
    obstacles: counted(connector),
    narrow_gaps: narrow_gaps(connector),
    own: [source.box, target.box],
    margin,
    is_lenient: false,
  }

  best = strict.best_possible(source, target) else return
  points = connector.points()
  expect (points.size - 2, length(connector)) <= best
  for i in 1..points.size {
    expect Margins { ..strict, is_lenient: true }.are_kept(
      points[i - 1],
      points[i],
      i == 1,
      i == points.size - 1,
    )
  }
}
