// The ranking of NOTES.md, and a slow search for a route that ranks higher than a connector's own.
// It scores whole segments, and shares no code with the router.
//
// It has no obstacles, and leaves out edits that cover or dissolve a segment. Where a loop was
// avoided, it leaves out routes of over eight bends, and a drag into line with an end that leaves
// one hand-placed segment. Where loops aren't avoided, it also accepts the route that's best
// without the places.

import elbow { Connector, Point, Rect }
import random { Rng }
import ./edits { move_ends, slide_segment }
import ./helpers { at, random_end, random_options, random_self_connector }
import ./rules {
  Exit, Piece, avoids_loops, bends_between, exits, has_two_points, is_in_line, is_on, line_of,
  loop_count, loops_among, narrowed, piece_between, point_of, touches, with_margin,
}

data Rank {
  inside: Int = 0,
  left_places: Int = 0,
  too_near: Int = 0,
  lost_bends: Int = 0,
  bends: Int = 0,
  unusual: Int = 0,
  lost_length: Int = 0,
  from_place: Int = 0,
  length: Int = 0,
  moved: Int = 0,
  off_center: Int = 0,
}

Rank is Ordered

// The former pieces from one hand-placed piece up to the next, and the lines that may replace them.
// Its first segment has to touch each of the `anchors`.
type Stage {
  placed: Piece?,
  anchors: List<Piece> = [],
  former: List<Piece> = [],
  usual: List<Piece> = [],
}

type Task {
  boxes: [Rect; 2],
  zones: [Rect; 2],
  // The zones before they gave way to avoid a loop.
  usual_zones: [Rect; 2],
  middles: List<Piece>,
  starts: List<Exit>,
  goals: List<Exit>,
  needs_two_ends: Bool,
  counts_places: Bool = true,
  stages: List<Stage>,
}

// A route from the source, at `start`, to `point`. `held` is its pieces on the stage's hand-placed
// line, taken as one.
data Partial {
  start: Point,
  point: Point,
  done: List<Piece>,
  stage: Size,
  held: Piece? = none,
  rank: Rank,
}

fn Partial.new(start: Point) -> Partial {
  Partial { start, point: start, done: [], stage: 0, rank: Rank {} }
}

fn line(is_vertical: Bool, place: Int) -> Piece {
  Piece { is_vertical, at: place, low: 0, high: 0, is_forward: true, is_hand_placed: false }
}

// Where a box begins and ends, from left to right or else from top to bottom.
fn bounds(box: Rect, is_x: Bool) -> (Int, Int) {
  if is_x { (box.x, box.x + box.width) } else { (box.y, box.y + box.height) }
}

fn gap(a: Rect, b: Rect, is_x: Bool) -> Int {
  max(bounds(b, is_x).0 - bounds(a, is_x).1, bounds(a, is_x).0 - bounds(b, is_x).1)
}

// A box and its margin. Boxes that are close share the wider of their gaps, if it's wide enough.
fn zone(box: Rect, other: Rect, margin: Int, least_gap: Int) -> Rect {
  var found = with_margin(box, margin)
  for is_x in [true, false] {
    room = gap(box, other, is_x)
    if room < max(least_gap, gap(box, other, not is_x)) { continue }
    cut = max(0, margin - room / 2)
    shift = if bounds(box, is_x).1 <= bounds(other, is_x).0 { 0 } else { cut }
    found = if is_x {
      Rect { ..found, x: found.x + shift, width: found.width - cut }
    } else {
      Rect { ..found, y: found.y + shift, height: found.height - cut }
    }
  }

  found
}

// Cuts a zone back to a third of the gap on the side that faces the other box.
fn with_third(zone: Rect, box: Rect, other: Rect, is_x: Bool) -> Rect {
  var (low, high) = bounds(zone, is_x)
  (near, far) = bounds(box, is_x)
  third = gap(box, other, is_x) / 3
  if far <= bounds(other, is_x).0 { high = far + third } else { low = near - third }
  if is_x {
    Rect { ..zone, x: low, width: high - low }
  } else {
    Rect { ..zone, y: low, height: high - low }
  }
}

// A box and its margin, where close boxes each take a half or a third of the wider of their gaps.
pub fn zone_with_share(box: Rect, other: Rect, margin: Int, parts: Int) -> Rect {
  var found = zone(box, other, margin, 1)
  for is_x in [true, false] {
    is_close = max(3, gap(box, other, not is_x)) <= gap(box, other, is_x) <= 2 * margin
    if parts == 3 and is_close { found = with_third(found, box, other, is_x) }
  }

  found
}

// Whether this piece makes close boxes share their gap in thirds.
fn opens_gap(piece: Piece, a: Rect, b: Rect, is_x: Bool, least_gap: Int) -> Bool {
  is_in_gap = [a, b].all(box => bounds(box, not is_x).0 <= piece.at <= bounds(box, not is_x).1)
  piece.is_hand_placed and piece.is_vertical != is_x and (gap(a, b, is_x) >= least_gap or is_in_gap)
}

fn joined(first: Piece, later: Piece) -> Piece {
  Piece { ..first, low: min(first.low, later.low), high: max(first.high, later.high) }
}

fn distance(a: Piece, b: Piece) -> Int { max(0, max(a.low, b.low) - min(a.high, b.high)) }

// Whether one segment could touch each of these places without meeting a box on the way.
fn can_join(places: [Piece], boxes: [Rect]) -> Bool {
  places.all(a => places.all(b => {
    a.high >= b.low or not boxes.any(box => is_on(Piece { ..a, low: a.high, high: b.low }, box))
  }))
}

fn stages_of(former: [Piece], always: [Piece], boxes: [Rect]) -> List<Stage> {
  var stages: List<Stage> = [Stage { placed: none, usual: always }]
  for piece in former {
    edit last = stages[stages.size - 1]
    last.usual.push(piece)
    if not piece.is_hand_placed {
      last.former.push(piece)
      continue
    }

    shares_its_line = former.count(other => other.is_hand_placed and is_in_line(other, piece)) > 1
    anchors: List<Piece> = if shares_its_line { [piece] } else { [] }
    ends = anchors.flat_map(own => [own.low, own.high].map(at => line(not own.is_vertical, at)))
    if edit last.placed is some(placed)
        and is_in_line(placed, piece)
        and can_join(last.anchors + anchors, boxes) {
      placed = joined(placed, piece)
      last.anchors += anchors
      last.former.push(piece)
    } else {
      stages.push(Stage { placed: piece, anchors, former: [piece], usual: copy always + [piece] })
    }

    for edit stage in stages[stages.size - 2..] { stage.usual += ends }
  }

  stages
}

fn Task.new(connector: Connector, former: [Piece], is_avoiding_a_loop: Bool) -> Task {
  (source, target, margin) = (connector.source(), connector.target(), connector.options.margin)
  (a, b) = (source.box, target.box)
  least_gap = if [source, target].all(end => end.attachment == :floating) { margin } else { 0 }
  var zones = [zone(a, b, margin, least_gap), zone(b, a, margin, least_gap)]
  var always = (exits(source) + exits(target)).map(line_of), middles = List<Piece>()
  off_ends = former.filter(piece => not always.any(end => is_in_line(end, piece)))
  for is_x in [true, false] {
    (first, second) = (bounds(a, is_x), bounds(b, is_x))
    room = gap(a, b, is_x)
    if room > 0 { middles.push(line(is_x, min(first.1, second.1) + room / 2)) }
    outermost = (min(first.0, second.0) - 2 * margin, max(first.1, second.1) + 2 * margin)
    for (low, high) in [bounds(zones[0], is_x), bounds(zones[1], is_x), outermost] {
      always.extend([line(is_x, low), line(is_x, high)])
    }

    if is_avoiding_a_loop and a == b {
      always.extend([line(is_x, first.0 - margin), line(is_x, first.1 + margin)])
    }

    is_wanted = is_avoiding_a_loop or off_ends.any(piece => opens_gap(piece, a, b, is_x, least_gap))
    if is_wanted and max(3, gap(a, b, not is_x)) <= room <= 2 * margin {
      zones = [with_third(zones[0], a, b, is_x), with_third(zones[1], b, a, is_x)]
      for (low, high) in [bounds(zones[0], is_x), bounds(zones[1], is_x)] {
        always.extend([line(is_x, low), line(is_x, high)])
      }
    }
  }

  zones = [narrowed(zones[0], a, former), narrowed(zones[1], b, former)]
  Task {
    boxes: [a, b],
    zones,
    usual_zones: zones,
    middles,
    starts: exits(source),
    goals: exits(target),
    needs_two_ends: has_two_points(connector),
    stages: stages_of(former, always + middles, [a, b]),
  }
}

fn overlap(piece: Piece, low: Int, high: Int) -> Int {
  max(0, min(piece.high, high) - max(piece.low, low))
}

// How much of a piece is inside a box.
fn length_in(piece: Piece, box: Rect) -> Int {
  (near, far) = bounds(box, piece.is_vertical)
  (low, high) = bounds(box, not piece.is_vertical)
  if near < piece.at < far { overlap(piece, low, high) } else { 0 }
}

// Whether a piece's line goes through any of these zones.
fn is_within(piece: Piece, zones: [Rect]) -> Bool {
  zones.any(
    zone => bounds(zone, piece.is_vertical).0 < piece.at < bounds(zone, piece.is_vertical).1
  )
}

// How much of a piece is too near the source's box, or else the target's.
fn Task.too_near(self, piece: Piece, is_source: Bool) -> Int {
  (box, zone) = if is_source { (@boxes[0], @zones[0]) } else { (@boxes[1], @zones[1]) }
  is_shared = @boxes[0] == @boxes[1]
  ends = if is_shared { @starts + @goals } else if is_source { @starts } else { @goals }
  is_let_in = ends.any(exit => is_in_line(line_of(exit), piece))
  if not is_let_in and length_in(piece, zone) > 0 { return length_in(piece, zone) }

  (near, far) = bounds(box, piece.is_vertical)
  (low, high) = bounds(box, not piece.is_vertical)
  if not (near <= piece.at <= far) { return 0 }
  if high - low > 1 or is_shared { return overlap(piece, low, high) }

  // The box is at most one unit thick, so a piece is only let in on its way from the source or to
  // the target.
  (before, after) = bounds(zone, not piece.is_vertical)
  if piece.is_forward == is_source {
    overlap(piece, before, high)
  } else {
    overlap(piece, low, after)
  }
}

// Adds a segment to a route. It begins the next stage if `stage` says so.
fn Task.extended(self, route: Partial, to: Point, stage: Size) -> Partial {
  piece = piece_between(route.point, to, false)
  var rank = route.rank, held = if stage == route.stage { route.held } else { none }
  for i, box in @boxes {
    if i == 1 and box == @boxes[0] { continue }
    rank.inside += length_in(piece, box)
    rank.too_near += @too_near(piece, is_source: i == 0)
  }

  if stage > route.stage {
    rank.left_places += @stages[stage].anchors.count(anchor => not touches(piece, anchor))
  }

  if stage > route.stage and @stages[route.stage] is Stage { placed: some(placed), former, .. } {
    had_bend =
      is_in_line(placed, former[former.size - 1]) and placed.is_vertical != piece.is_vertical
    if had_bend and not is_in_line(placed, route.done[route.done.size - 1]) { rank.lost_bends += 1 }
  }

  if @stages[stage].placed is some(placed) and is_in_line(placed, piece) {
    kept = if piece.is_forward == placed.is_forward {
      overlap(piece, placed.low, placed.high)
    } else {
      0
    }

    rank.lost_length += placed.high - placed.low - kept
    whole = joined(held else piece, piece)
    counted = held.map(was => distance(was, placed)) else 0
    if @counts_places { rank.from_place += distance(whole, placed) - counted }
    held = whole
  }

  rank.bends = route.done.size
  rank.length += piece.high - piece.low
  is_squeezed = is_within(piece, @usual_zones) and not is_within(piece, @zones)
  if is_squeezed or not @stages[stage].usual.any(other => is_in_line(other, piece)) {
    rank.unusual += 1
  }

  if not @stages[stage].former.any(other => is_in_line(other, piece)) { rank.moved += 1 }
  if not @middles.any(other => is_in_line(other, piece)) {
    rank.off_center += piece.high - piece.low
  }

  Partial { ..route, point: to, done: route.done + [piece], stage, held, rank }
}

// A segment on the next hand-placed line may be that one, or may just be on its way there.
fn Task.stages_for(self, route: Partial, piece: Piece) -> List<Size> {
  is_next = @stages.get(route.stage + 1)?.placed is some(next) and is_in_line(next, piece)
  if is_next { [route.stage, route.stage + 1] } else { [route.stage] }
}

// Returns none if the route doesn't run along each hand-placed line in turn.
fn Task.rank_of(self, route: Partial, rest: [Point]) -> Rank? {
  to = rest.first() else return if route.stage == @stages.size - 1 { route.rank } else { none }
  @stages_for(route, piece_between(route.point, to, false))
    .filter_map(stage => @rank_of(@extended(route, to, stage), rest[1..]))
    .min()
}

// The best that a route could rank once it's finished. This only saves time.
fn Task.at_best(self, route: Partial) -> Rank {
  var last = route.done[route.done.size - 1], bends = 0
  for stage in @stages[route.stage + 1..] {
    next = stage.former[0]
    bends += bends_between(last, next)
    last = next
  }

  bends += @goals.map(goal => bends_between(last, line_of(goal))).min()
    else panic("an end has an exit")
  Rank { ..route.rank, bends: route.rank.bends + max(1, bends) }
}

// Returns each way to add a segment in this direction, and whether that reaches the target.
fn Task.ways_on(self, route: Partial, way: Exit) -> List<(Partial, Bool)> {
  var found = List<(Partial, Bool)>()
  for stage in @stages_for(route, line_of(way)) {
    stops = @stages[stage].usual.filter(other => other.is_vertical == (way.dy == 0))
    for place in Set.of(stops.map(other => other.at)) {
      to = if way.dy == 0 { at(place, way.y) } else { at(way.x, place) }
      if is_ahead(way, to) { found.push((@extended(route, to, stage), false)) }
    }

    for goal in @goals {
      to = point_of(goal)
      if stage == @stages.size - 1
          and (goal.dx, goal.dy) == (-way.dx, -way.dy)
          and is_ahead(way, to)
          and not (@needs_two_ends and to == route.start) {
        found.push((@extended(route, to, stage), true))
      }
    }
  }

  found
}

pub fn is_ahead(way: Exit, point: Point) -> Bool {
  (point.x - way.x).sign() == way.dx and (point.y - way.y).sign() == way.dy
}

// Returns a route on the usual lines that ranks higher than `bound`. If there's a limit on loops,
// it only tries those with no more bends, since the search without one finds any that are worth
// more.
fn Task.better_than(self, bound: Rank, max_loops: Int?) -> Partial? {
  var queue = Heap<Partial>(), seen = Set<(Point?, Point, Bool, Size)>()
  var ways = @starts.flat_map(exit => @ways_on(Partial(point_of(exit)), exit))
  loop {
    for (route, is_whole) in ways {
      rank = if is_whole { route.rank } else { @at_best(route) }
      if rank >= bound { continue }
      if max_loops is some(most) and (rank.bends > bound.bends or loops_among(route.done) > most) {
        continue
      }

      if is_whole { return route }
      queue.push(route, (a, b) => a.rank < b.rank)
    }

    // Unless loops matter, only the first way to each corner does.
    route = try queue.pop((a, b) => a.rank < b.rank)
    was_vertical = route.done[route.done.size - 1].is_vertical
    ways = []
    start = if @needs_two_ends { some(route.start) } else { none }
    if max_loops is none and seen.has((start, route.point, was_vertical, route.stage)) { continue }
    seen.add((start, route.point, was_vertical, route.stage))
    for sign in [1, -1] {
      (dx, dy) = if was_vertical { (sign, 0) } else { (0, sign) }
      ways += @ways_on(route, Exit { x: route.point.x, y: route.point.y, dx, dy })
    }
  }
}

fn Task.rank(self, connector: Connector) -> Rank {
  points = connector.points()
  @rank_of(Partial(points[0]), points[1..]) else panic("a hand-placed line was left out")
}

// `former` is the pieces that the edit asked for: those that were there, as it moved them.
pub fn expect_ranked_first(connector: Connector, former: [Piece]) {
  task = Task(connector, former, is_avoiding_a_loop: false)
  own = task.rank(connector)
  expect own.unusual == 0 or avoids_loops(connector)
  if task.better_than(own, none) is none { return }

  // Only a loop is a reason to pass over a better route, or to use the middle third of the gap.
  if not avoids_loops(connector) {
    // Where loops stay, the places are left out of the ranking if they would add one.
    placeless = Task { ..task, counts_places: false }
    expect placeless.better_than(placeless.rank(connector), none) is none
    expect task.better_than(Rank { ..own, length: 0 }, none) is not none
    return
  }

  roomy = Task { ..Task(connector, former, is_avoiding_a_loop: true), usual_zones: task.zones }
  eased = roomy.rank(connector)
  expect roomy.better_than(
    Rank { inside: eased.inside, left_places: eased.left_places, too_near: eased.too_near },
    none,
  ) is none

  // It's only worth a bend with one hand-placed segment. A drag into line with an end may leave
  // just one, and is then routed again.
  if task.stages.size > 2 {
    if connector.handles().count(handle => handle.is_hand_placed) <= 1 { return }
    expect task.better_than(Rank { lost_bends: own.lost_bends, bends: own.bends }, none) is none
  }

  if own.bends > 8 { return }
  loops = loop_count(connector)
  expect roomy.better_than(eased, loops) is none or task.better_than(own, loops) is none
}

fn check_ranking(edit rng: Rng, take connector: Connector, world: Int) {
  expect_ranked_first(connector, [])
  for _ in 0..6 {
    wanted = if rng.below(2) == 0 {
      move_ends(edit rng, edit connector, world)
    } else {
      slide_segment(edit rng, edit connector, world)
    }

    if wanted is some(former) { expect_ranked_first(connector, former) }
    connector.release()
  }
}

test "after any edit, no route ranks higher" (seed: u64) {
  var rng = random.new(seed)
  world = [8, 16, 40][rng.below(3)]
  options = random_options(edit rng)
  connector = Connector(random_end(edit rng, world), random_end(edit rng, world), options)
  check_ranking(edit rng, connector, world)
}

test "after any edit on one box, no route ranks higher" (seed: u64) {
  var rng = random.new(seed)
  options = random_options(edit rng)
  connector = random_self_connector(edit rng, 4, options)
  check_ranking(edit rng, connector, 4)
}
