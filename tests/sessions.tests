// Edits connectors at random in a small, crowded world, and checks the rules after each edit.

import elbow { Connector, End, Options, Point, Rect, Saved, Share, Side, Spacing }
import random { Rng }
import ./helpers { at, random_end, random_obstacles, random_self_connector, rect, slide }
import ./ranking { expect_ranked_first }
import ./rules {
  Exit, Piece, counted, distance_to_label, exits, expect_hits_listed, expect_kept,
  expect_margin_kept, expect_no_forbidden_loop, expect_no_new_marks, expect_sound, gap_between,
  is_any_squeezed_out, is_in_line, is_on, is_squeezed_out, is_under_a_box, length, line_of, pieces,
  with_margin,
}

fn nudged(edit rng: Rng, end: End, world: Int) -> End {
  (x, y) = (end.box.x + rng.below(9) - 4, end.box.y + rng.below(9) - 4)
  match rng.below(6) {
    0 => random_end(edit rng, world)
    1 | 2 => end
    else => End { ..end, box: Rect { ..end.box, x, y } }
  }
}

// Where an end's segment would be if a floating end kept its side.
fn followed(end: End, side: Side) -> Piece {
  half_way = End { ..end, attachment: :fixed(side, Share { part: 1, whole: 2 }) }
  line_of(exits(if end.attachment == :floating { half_way } else { end })[0])
}

// Returns the pieces that the new route should follow, or none if some may have gone.
fn move_ends(edit rng: Rng, edit connector: Connector, world: Int) -> ignorable List<Piece>? {
  source = nudged(edit rng, connector.source(), world)
  var target = nudged(edit rng, connector.target(), world)

  // A connector from a box to itself mostly stays one.
  if connector.source().box == connector.target().box and rng.below(8) > 0 {
    target.box = source.box
  }

  before = pieces(connector)
  (first, last) =
    (followed(source, connector.source_side()), followed(target, connector.target_side()))
  var stretched = copy before
  if not before[0].is_hand_placed { stretched[0] = first }
  if not before[before.size - 1].is_hand_placed { stretched[before.size - 1] = last }

  var wanted = copy before
  wanted.insert(0, first)
  wanted.push(last)
  if not before[before.size - 1].is_hand_placed { wanted.remove(before.size) }
  if before.size > 1 and not before[0].is_hand_placed { wanted.remove(1) }

  corners = copy connector.points()
  is_moved = source != connector.source() or target != connector.target()
  connector.drag_ends(source, target)
  if is_moved { expect_margin_kept(connector, [], before) }
  expect connector.source() == source and connector.target() == target
  expect_kept(
    before,
    connector,
    i => is_under_a_box(before[i], connector) or is_squeezed_out(stretched, i),
  )
  for i in 1..before.size {
    is_placed = [i - 1, i].all(n => {
      before[n].is_hand_placed
        and not is_under_a_box(before[n], connector)
        and not is_squeezed_out(stretched, n)
    })

    // A bend between two hand-placed segments stays, if the boxes are well clear of it.
    bend = rect(corners[i].x, corners[i].y, 0, 0)
    is_clear =
      [source, target].all(end => gap_between(bend, end.box) > 2 * connector.options.margin)
    if is_placed and is_clear and connector.obstacles().is_empty() {
      expect connector.points().has(corners[i])
    }
  }

  expect_no_new_marks(before, connector, [])
  is_covered = before.any(piece => piece.is_hand_placed and is_under_a_box(piece, connector))
  if not is_moved or is_covered or is_any_squeezed_out(wanted) { none } else { wanted }
}

fn slid(all: [Piece], held: Int, to: Int) -> List<Piece> {
  var moved = copy all
  moved[held] = Piece { ..all[held], at: to, is_hand_placed: true }
  moved
}

// Looks outward from the pointer, on the greater side first.
fn grid_line_near(pointer: Int, grid: Int) -> Int {
  for distance in 0..grid {
    for line in [pointer + distance, pointer - distance] {
      if line % grid == 0 { return line }
    }
  }

  panic("there's no grid line near {pointer}")
}

// The nearest places where a piece would line up with a neighbor or an end, within the snap
// distance of the pointer or else of its grid line. If there are none, it's that line.
fn snap_places(connector: Connector, held: Int, pointer: Int) -> List<Int> {
  all = pieces(connector)
  if pointer == all[held].at { return [pointer] }
  var ends = List<Exit>()
  if held <= 1 { ends += exits(connector.source()) }
  if held >= all.size - 2 { ends += exits(connector.target()) }
  others = [held - 2, held + 2].filter_map(i => all.get(i)) + ends.map(line_of)
  places = others.filter(other => other.is_vertical == all[held].is_vertical).map(other => other.at)
  grid_line = grid_line_near(pointer, connector.options.grid)
  for from in [pointer, grid_line] {
    for distance in 0..=connector.options.snap {
      nearest = places.filter(place => (place - from).abs() == distance)
      if not nearest.is_empty() { return nearest }
    }
  }

  [grid_line]
}

// Drags a piece, checks that it goes as if the pointer were where it should snap, and returns that.
fn drag_with_snap(edit connector: Connector, held: Int, pointer: Int) -> Int {
  places = snap_places(connector, held, pointer)
  var exact = Connector.restore(
    connector.save(),
    Options { ..connector.options, snap: 0, grid: 1 },
    connector.obstacles(),
  )
  handle = connector.handles()[held]
  connector.drag_segment(handle, at(pointer, pointer))
  if connector.options == exact.options { return pointer }
  for place in places {
    exact.drag_segment(handle, at(place, place))
    if exact.save() == connector.save() { return place }
  }

  panic("the segment didn't snap to any of {places}")
}

// Returns the same as move_ends.
fn slide_segment(edit rng: Rng, edit connector: Connector, world: Int) -> ignorable List<Piece>? {
  held = rng.below(connector.handles().size)
  slide_to(edit connector, held, rng.below(world + 20) - 8)
}

fn slide_to(edit connector: Connector, held: Size, pointer: Int) -> ignorable List<Piece>? {
  before = pieces(connector)
  to = drag_with_snap(edit connector, held, pointer)
  if to == before[held].at {
    expect pieces(connector) == before
    return none
  }

  wanted = slid(before, held, to)
  if not is_under_a_box(wanted[held], connector) {
    expect_kept(wanted, connector, i => is_squeezed_out(wanted, i), held, [wanted[held]])
    expect_no_new_marks(wanted, connector, [])
    expect_margin_kept(connector, [wanted[held]], before)
    return if is_any_squeezed_out(wanted) { none } else { wanted }
  }

  // It may have come to rest beside a box, and lined up with something there.
  margin = connector.options.margin
  places = [connector.source().box, connector.target().box].flat_map(box => {
    (low, size) = if before[held].is_vertical { (box.x, box.width) } else { (box.y, box.height) }
    [to, low - margin, low + size + margin]
  })

  dragged = places.map(place => slid(before, held, place)[held])
  expect_no_new_marks(before, connector, dragged)
  if pieces(connector) != before { expect_margin_kept(connector, dragged, before) }
  expect_kept(
    before,
    connector,
    i => i == held or places.any(place => is_squeezed_out(slid(before, held, place), i)),
    held,
    dragged,
  )
  none
}

// Drops the label somewhere, and returns how far along it is, and the length of the whole. It's
// none if that's where the label was, which leaves it the share that it had.
fn move_label(edit rng: Rng, edit connector: Connector, world: Int) -> (Int, Int)? {
  (pointer, start) = (at(rng.below(world), rng.below(world)), connector.label().point)
  connector.drag_label(pointer)
  connector.release()
  if pointer == start { none } else { (distance_to_label(connector), length(connector)) }
}

fn random_options(edit rng: Rng) -> Options {
  Options { margin: 1 + rng.below(3), snap: [0, 0, 1, 3][rng.below(4)] }
}

fn check_rules(edit rng: Rng, take connector: Connector, world: Int) {
  var share = (1, 2)
  for _ in 0..16 {
    if rng.below(6) == 0 {
      share = move_label(edit rng, edit connector, world) else share
    }

    before = pieces(connector)
    if rng.below(3) == 0 {
      move_ends(edit rng, edit connector, world)
    } else {
      slide_segment(edit rng, edit connector, world)
    }

    expect_sound(connector)
    expect_no_forbidden_loop(connector)
    expect distance_to_label(connector) == length(connector) * share.0 / share.1
    if rng.below(8) == 0 {
      connector.cancel()
      expect pieces(connector) == before
    } else {
      connector.release()
    }
  }

  expect Connector.restore(connector.save(), connector.options).handles() == connector.handles()
}

test "the rules hold through any session" (seed: u64) {
  var rng = random.new(seed)
  world = [8, 16, 40][rng.below(3)]
  options = random_options(edit rng)
  connector = Connector(random_end(edit rng, world), random_end(edit rng, world), options)
  check_rules(edit rng, connector, world)
}

test "the rules hold through any session on one box" (seed: u64) {
  var rng = random.new(seed)
  options = random_options(edit rng)
  connector = random_self_connector(edit rng, 4, options)
  check_rules(edit rng, connector, 4)
}

test "the rules hold through any session on a grid" (seed: u64) {
  var rng = random.new(seed)
  world = [8, 16, 40][rng.below(3)]
  options = Options { ..random_options(edit rng), grid: 2 + rng.below(8) }
  connector = Connector(random_end(edit rng, world), random_end(edit rng, world), options)
  check_rules(edit rng, connector, world)
}

// A long session soon has many hand-placed segments, so this is short, and keeps to one or two.
fn check_short_session(edit rng: Rng, take connector: Connector, world: Int) {
  for is_slide in [true, false, false, true] {
    if is_slide {
      slide_segment(edit rng, edit connector, world)
    } else {
      move_ends(edit rng, edit connector, world)
    }

    expect_sound(connector)
    expect_no_forbidden_loop(connector)
    connector.release()
  }
}

test "one hand-placed segment never leads to a loop" (seed: u64) {
  var rng = random.new(seed)
  for _ in 0..8 {
    world = [16, 40][rng.below(2)]
    options = random_options(edit rng)
    connector = Connector(random_end(edit rng, world), random_end(edit rng, world), options)
    check_short_session(edit rng, connector, world)
  }
}

test "nor does it on one box, or between boxes that are close" (seed: u64) {
  var rng = random.new(seed)
  options = Options { margin: 2 + rng.below(8), snap: rng.below(2) }
  on_one_box = random_self_connector(edit rng, 4, options)
  check_short_session(edit rng, on_one_box, 12)
  for _ in 0..3 {
    close = Connector(random_end(edit rng, 16), random_end(edit rng, 16), options)
    check_short_session(edit rng, close, 16)
  }
}

fn move_obstacles(edit rng: Rng, edit connector: Connector, world: Int) {
  before = pieces(connector)
  connector.drag_obstacles(random_obstacles(edit rng, world, 8))
  expect_kept(before, connector, _ => false)
  expect_no_new_marks(before, connector, [])
}

test "the rules hold through any session among obstacles" (seed: u64) {
  var rng = random.new(seed)
  (world, options) = ([8, 16, 30][rng.below(3)], random_options(edit rng))
  var connector = if rng.below(4) == 0 {
    random_self_connector(edit rng, world, options)
  } else {
    Connector(random_end(edit rng, world), random_end(edit rng, world), options)
  }

  for done in 0..7 {
    before = copy connector
    match if done == 0 { 0 } else { rng.below(4) } {
      0 => move_obstacles(edit rng, edit connector, world)
      1 => { move_ends(edit rng, edit connector, world) }
      else => { slide_segment(edit rng, edit connector, world) }
    }

    expect_sound(connector)
    expect_no_forbidden_loop(connector)
    expect_hits_listed(connector)

    // With nothing hand-placed, it does as well as a new connector, which the slow search checks.
    if not connector.hits().is_empty()
        and pieces(connector).all(piece => not piece.is_hand_placed) {
      expect not Connector(connector.source(), connector.target(), options, connector.obstacles())
        .hits()
        .is_empty()
    }

    if rng.below(8) == 0 {
      connector.cancel()
      expect connector.save() == before.save() and connector.obstacles() == before.obstacles()
    }

    connector.release()
  }
}

// Obstacles on a lattice are far enough apart that there's always a way round.
test "with room, a dragged segment only hits the obstacles that it's put on" (seed: u64) {
  var rng = random.new(seed)
  var boxes = List.filled_by(16, i => Rect {
    x: i % 4 * 20 + rng.below(4),
    y: i / 4 * 20 + rng.below(4),
    width: 2 + rng.below(6),
    height: 2 + rng.below(6),
  })

  rng.shuffle(edit boxes)
  (source, target) = (
    End { ..random_end(edit rng, 1), box: boxes[0] },
    End { ..random_end(edit rng, 1), box: boxes[1] },
  )
  var connector = Connector(source, target, Options { margin: 2, snap: 0 }, boxes)
  for _ in 0..2 {
    expect connector.hits().is_empty()
    wanted = slide_segment(edit rng, edit connector, 70) else return
    placed = wanted.filter(piece => piece.is_hand_placed)
    for i in connector.hits() { expect placed.any(piece => is_on(piece, boxes[i])) }
    if not connector.hits().is_empty() { return }
    connector.release()
  }
}

test "an obstacle that's out of the way changes nothing" (seed: u64) {
  var rng = random.new(seed)
  (obstacles, options) = (random_obstacles(edit rng, 20, 6), random_options(edit rng))
  var connector = Connector(random_end(edit rng, 20), random_end(edit rng, 20), options, obstacles)
  before = connector.save()
  connector.drag_obstacles(obstacles + [Rect { x: 100, y: 100, width: 5, height: 5 }])
  expect connector.save() == before
}

// Chance seldom puts two segments on one line.
test "segments that are dragged onto one line each keep their place" (seed: u64) {
  var rng = random.new(seed)
  (world, options) = ([16, 30][rng.below(2)], Options { margin: 1 + rng.below(2), snap: 0 })
  (source, target) = (random_end(edit rng, world), random_end(edit rng, world))
  var edited = Connector(source, target, options, random_obstacles(edit rng, world, 3))
  for _ in 0..=rng.below(2) { slide(edit edited, 0, rng.below(world + 8) - 4) }
  placed = pieces(edited).first_where(piece => piece.is_hand_placed) else return
  for held, piece in pieces(edited) {
    if piece.is_vertical != placed.is_vertical or piece.at == placed.at { continue }
    var connector = copy edited
    slide_to(edit connector, held, placed.at)
    expect_no_forbidden_loop(connector)
    connector = Connector.restore(connector.save(), options, connector.obstacles())
    move_ends(edit rng, edit connector, world)
    connector.release()
    move_obstacles(edit rng, edit connector, world)
    expect_sound(connector)
    expect_no_forbidden_loop(connector)
  }
}

// Chance seldom puts a far segment on an end's line, or has that end's segment hand-placed.
test "the rules hold when any segment is dragged into line with an end" (seed: u64) {
  var rng = random.new(seed)
  options = Options { margin: 1, snap: 0 }
  var edited = Connector(random_end(edit rng, 40), random_end(edit rng, 40), options)
  for _ in 0..2 { slide(edit edited, 0, rng.below(60) - 8) }
  all = pieces(edited)
  hand_placed = edited.handles().map(handle => handle.segment).filter(_ => rng.below(2) == 0)
  for held, piece in all {
    for end in [all[0], all[all.size - 1]].filter(end => end.is_vertical == piece.is_vertical) {
      var connector = Connector.restore(Saved { ..edited.save(), hand_placed }, options)
      slide_to(edit connector, held, end.at)
      expect_sound(connector)
    }
  }
}

test "one that's dragged into line keeps its mark inside an obstacle's margin" (seed: u64) {
  var rng = random.new(seed)
  world = [12, 24][rng.below(2)]
  options = Options { margin: 1 + rng.below(4), snap: 0 }
  (source, target) = (random_end(edit rng, world), random_end(edit rng, world))
  var edited = Connector(source, target, options, random_obstacles(edit rng, world, 4))
  if rng.below(2) == 0 { slide(edit edited, 0, rng.below(world + 20) - 8) }
  all = pieces(edited)
  for held, piece in all {
    for end in (exits(source) + exits(target)).map(line_of) {
      if end.is_vertical != piece.is_vertical or end.at == piece.at { continue }
      var connector = copy edited
      wanted = slide_to(edit connector, held, end.at) else slid(all, held, end.at)
      if is_under_a_box(wanted[held], connector) or is_squeezed_out(wanted, held) { continue }
      on_line = pieces(connector).filter(now => is_in_line(now, end))
      margins = counted(connector).map(box => with_margin(box, options.margin - 1))
      if on_line is [only] and margins.any(margin => is_on(only, margin)) {
        expect only.is_hand_placed
      }
    }
  }
}

// A hand-placed bend is the strongest reason to come near a box, and a small box the easiest to
// pass.
test "a small box keeps its margin when it's dropped on any bend" (seed: u64) {
  var rng = random.new(seed)
  options = Options { margin: 2, snap: 0 }
  small = Rect { x: 20, y: 20, width: rng.below(4), height: rng.below(4) }
  var edited = Connector(End { box: small }, End { box: Rect { ..small, x: 40, y: 30 } }, options)
  for _ in 0..3 {
    slide(edit edited, rng.below(edited.handles().size), rng.below(60))
  }

  for Point { x, y } in edited.points() {
    var connector = copy edited
    connector.drag_boxes(Rect { ..small, x, y }, edited.target().box)
    if connector.source() != edited.source() { expect_margin_kept(connector, [], pieces(edited)) }
    connector.drag_boxes(small, Rect { ..small, x, y })
    if connector.target() != edited.target() { expect_margin_kept(connector, [], pieces(edited)) }
  }
}

fn check_ranking(edit rng: Rng, take connector: Connector, world: Int) {
  expect_ranked_first(connector, [])
  for _ in 0..6 {
    wanted = if rng.below(2) == 0 {
      move_ends(edit rng, edit connector, world)
    } else {
      slide_segment(edit rng, edit connector, world)
    }

    if wanted is some(former) { expect_ranked_first(connector, former) }
    connector.release()
  }
}

test "after any edit, no route ranks higher" (seed: u64) {
  var rng = random.new(seed)
  world = [8, 16, 40][rng.below(3)]
  options = random_options(edit rng)
  connector = Connector(random_end(edit rng, world), random_end(edit rng, world), options)
  check_ranking(edit rng, connector, world)
}

test "after any edit on one box, no route ranks higher" (seed: u64) {
  var rng = random.new(seed)
  options = random_options(edit rng)
  connector = random_self_connector(edit rng, 4, options)
  check_ranking(edit rng, connector, 4)
}

// Generated values favor the very ends of their ranges.
type Edit =
  | ends(End, End)
  | segment(u8, Point)
  | whole(Point)
  | label(Point)
  | reset
  | obstacles(Few)

type Few = List<Rect> where it.size <= 4
type Edits = List<Edit> where it.size <= 8

fn apply(edit connector: Connector, change: Edit) {
  handles = connector.handles()
  match change {
    :ends(from, to) => connector.drag_ends(from, to)
    :segment(n, pointer) => connector.drag_segment(handles[Int(n) % handles.size], pointer)
    :whole(offset) => connector.drag_whole(offset.x, offset.y) catch _ { return }
    :label(pointer) => connector.drag_label(pointer)
    :obstacles(boxes) => connector.drag_obstacles(boxes)
    :reset => connector.reset()
  }
}

test "the rules hold at any size" (source: End, target: End, options: Options, edits: Edits) {
  var connector = Connector(source, target, options)
  for each_edit in edits {
    apply(edit connector, each_edit)
    expect_sound(connector)
    expect_no_forbidden_loop(connector)
    expect_hits_listed(connector)
    expect connector.label().segment < connector.handles().size
  }
}

test "the grid only changes a segment's drag" (
  source: End,
  target: End,
  grid: Spacing,
  edits: Edits,
) {
  var plain = Connector(source, target), gridded = Connector(source, target, Options { grid })
  for each_edit in edits {
    expect gridded.save() == plain.save()
    apply(edit plain, each_edit)
    if each_edit is :segment(_, _) {
      plain.release()
      gridded = Connector.restore(plain.save(), gridded.options, plain.obstacles())
    } else {
      apply(edit gridded, each_edit)
    }
  }

  expect gridded.save() == plain.save()
}
