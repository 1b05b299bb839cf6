// When a segment that's dragged into line with an end loses its mark.
//
// Lining a segment up straightens the connector, so it should follow that end again. But without
// its mark, a later move could undo the drag. So it only loses it if all of these hold:
// 1. The end segment is the one that was dragged, and not another on the same line.
// 2. No obstacle gives it a reason to keep the mark.
// 3. A reroute with nothing changed then leaves it on its line.

part of shape

// What a segment's drag asks for.
type Slide {
  // Where the dragged segment is now, and its place on that line.
  line: Line,
  place: Span,
  // The guides to route along.
  wanted: List<Guide>,
  // Whether nothing on another line is hand-placed between it and each end.
  is_nearest_source: Bool,
  is_nearest_target: Bool,
}

// Guide number `held` is the dragged segment's, and is already on `line`.
fn Slide.new(guides: [Guide], held: Size, line: Line, place: Span) -> Slide {
  require held < guides.size

  Slide {
    line,
    place,
    wanted: dissolved(guides),
    is_nearest_source: has_only(dissolved(guides[..held + 1]), line),
    is_nearest_target: has_only(dissolved(guides[held..]), line),
  }
}

fn has_only(guides: [Guide], line: Line) -> Bool {
  guides.all(guide => guide.line == line or not guide.is_hand_placed())
}

// Applies the rule above to the shape that a drag has just been routed to.
fn Shape.without_needless_mark(take self, slide: Slide, edit rerouter: Rerouter) -> Shape {
  proved require @obeys_loop_rule()
  claim never panics except [too_large]
  claim result.source == @source and result.target == @target
  claim result.obeys_loop_rule()
  claim if @ends_on(slide.line) { result.ends_on(slide.line) }
  claim every run in @runs {
    if run.is_hand_placed {
      has_placed(result.runs, run.line()) or (run.line() == slide.line and @ends_on(slide.line))
    }
  }

  var shape = copy self
  last = @runs.size - 1
  if slide.is_nearest_source and @is_dragged(0, slide) and not shape.needs_mark(0, edit rerouter) {
    shape.runs[0].is_hand_placed = false
  }

  if slide.is_nearest_target
      and @is_dragged(last, slide)
      and not shape.needs_mark(last, edit rerouter) {
    shape.runs[last].is_hand_placed = false
  }

  if shape.runs == @runs { return self }
  is_at_source = shape.runs[0] != @runs[0]

  // That may leave too few hand-placed segments to excuse a loop.
  if shape.has_forbidden_loop() { shape = shape.rerouted_holding_ends(slide, edit rerouter) }

  end = if is_at_source { 0 } else { shape.runs.size - 1 }
  if shape.would_stay(end, slide, edit rerouter) { shape } else { self }
}

// Whether this could be the dragged segment. Any other that shares its line touches its own place.
fn Shape.is_dragged(self, segment: Size, slide: Slide) -> Bool {
  require segment < @runs.size

  @runs[segment].line() == slide.line
    and (@runs[segment].segment.span().meets(slide.place) or @placed_on(slide.line).size == 1)
}

fn Shape.placed_on(self, line: Line) -> List<Run> {
  @runs.filter(run => run.is_hand_placed and run.line() == line)
}

// A segment that's on an obstacle or inside its margin needs its mark. So does the last hand-placed
// one, if it's the reason why another segment hits an obstacle.
fn Shape.needs_mark(self, segment: Size, edit rerouter: Rerouter) -> Bool {
  require segment < @runs.size

  (held, a, b) = (@runs[segment].segment, @source.box, @target.box)
  if rerouter.obstacles.any(obstacle => crowds(held, obstacle, a, b, rerouter.margin)) {
    return true
  }

  @has_hits(rerouter.obstacles)
    and @runs.count(run => run.is_hand_placed) <= 1
    and not routed(@source, @target, [], edit rerouter).has_hits(rerouter.obstacles)
}

fn Shape.has_hits(self, obstacles: [Rect]) -> Bool {
  not hit_by(@path, obstacles, @source.box, @target.box).is_empty()
}

// Whether a reroute leaves this segment on its line. It may shrink, but not by a new bend, and not
// away from its place. Any hand-placed one on that line has to stay at its own place too.
fn Shape.would_stay(self, segment: Size, slide: Slide, edit rerouter: Rerouter) -> Bool {
  require segment < @runs.size

  next = @rerouted(edit rerouter)

  // A search that was cut short can't say what the next one will do.
  if rerouter.has_run_short() { return false }
  held = @runs[segment].segment
  has_new_bends = next.runs.size > @runs.size
  is_kept = next.runs.filter(run => run.line() == held.line()).any(run => {
    run.segment.area().contains(held.area())
      or (not has_new_bends and run.segment.span().overlap(slide.place) > 0)
  })

  still_placed = next.placed_on(held.line())
  is_kept
    and @placed_on(held.line()).all(was => still_placed.any(run => run.segment.meets(was.segment)))
}

// An end whose segment is on the dragged line keeps its side, so that it stays under the pointer.
fn Shape.rerouted_holding_ends(self, slide: Slide, edit rerouter: Rerouter) -> Shape {
  proved require can_avoid_loops(@source, @target) and @has_its_two_ends()
  claim never panics except [too_large]
  claim result.source == @source and result.target == @target
  claim result.obeys_loop_rule()
  claim if @runs[0].line() == slide.line { result.runs[0].line() == slide.line }
  claim if @runs[@runs.size - 1].line() == slide.line {
    result.runs[result.runs.size - 1].line() == slide.line
  }

  claim every run in @runs {
    if run.is_hand_placed { has_placed(result.runs, run.line()) }
  }

  (first, last) = (@runs[0].segment, @runs[@runs.size - 1].segment)
  source = if first.line() == slide.line { @source.fixed_to(@source_side) } else { @source }
  target = if last.line() == slide.line { @target.fixed_to(@target_side) } else { @target }
  proof ends_can_keep_out(source, target)
  prove source.has_port(first.from, @source_side) and target.has_port(last.to, @target_side)
  guides = @guides().map(guide => guide.with_places_from(slide.wanted))
  Shape.from_runs(rerouter.route(source, target, guides, asked: slide.wanted), @source, @target)
}
