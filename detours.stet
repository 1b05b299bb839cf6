// Takes a route round the diagram's other boxes.
//
// A grid with lines for every obstacle would be far too large, and most of them aren't in the way.
// So a leg only learns of an obstacle once its route has come near it, and the search is then
// repeated. More obstacles can only add to a route's cost, so a best route that comes near no new
// one is the best among them all.

part of router

// `plain` is the best route if there were no obstacles.
fn round_obstacles(
  take plain: Found,
  terrain: Terrain,
  legs: [Leg],
  obstacles: Obstacles,
) -> Found {
  proved require are_legs(legs) and is_untangled(plain.runs, terrain, legs)
  claim is_untangled(result.runs, terrain, legs)

  var found = plain, known = List.filled(legs.size, Set<Size>()), may_hug = false
  loop {
    if not notice(edit known, found.runs, legs, obstacles.boxes, terrain.margin) {
      if may_hug or found.cost.toll.entries == 0 { return found }
      may_hug = true
    }

    found = near_its_places(terrain, surrounded(legs, known, obstacles, terrain, may_hug))
  }
}

// Adds each obstacle that a leg comes within the margin of to those that it knows, and returns
// whether any was new.
fn notice(
  edit known: List<Set<Size>>,
  runs: [Run],
  legs: [Leg],
  obstacles: [Rect],
  margin: Margin,
) -> Bool {
  var leg: Size = 0, is_new = false
  for run in runs {
    if begins_leg(run, legs, leg + 1) { leg += 1 }
    area = run.segment.area()
    for i, obstacle in obstacles {
      if area.meets(obstacle.widened(margin - 1)) and not known[leg].has(i) {
        known[leg].add(i)
        is_new = true
      }
    }
  }

  is_new
}

fn begins_leg(run: Run, legs: [Leg], leg: Int) -> Bool {
  run.is_hand_placed and legs.get(leg)?.pin?.line == run.line()
}

fn surrounded(
  legs: [Leg],
  known: [Set<Size>],
  obstacles: Obstacles,
  terrain: Terrain,
  may_hug: Bool,
) -> List<Leg> {
  List.filled_by(legs.size, i => {
    boxes = known[i].filter_map(n => obstacles.boxes.get(n))
    if boxes.is_empty() { return legs[i] }
    Leg { ..legs[i], surroundings: Surroundings(terrain, boxes, obstacles, may_hug) }
  })
}

// Pays for what a route runs into or comes near, as it goes on from this step along this span.
fn Cost.pass(
  edit self,
  around: Surroundings,
  last: Step,
  heading: Side,
  span: Span,
  terrain: Terrain,
) {
  claim @crossing == old @crossing

  track = around.track(last.point.line(heading.axis))
  @toll.add(track, span, if last.previous is none { none } else { last.point.along(heading.axis) })
  @crowding = plus(@crowding, track.crowding(span, heading, terrain))
  if heading != last.heading {
    behind = around.track(last.line()).crowding_from(last.point, last.heading.opposite())
    @crowding = plus(@crowding, plus(behind, track.crowding_from(last.point, heading)))
  }
}
