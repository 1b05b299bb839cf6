import elbow { Connector, Point, Saved }
import json
import ./helpers { at, box, drag_target, drawn, fixed, slide }
import ./rules { expect_sound }

fn edited() -> Connector {
  var connector = Connector(fixed(0, 0, :right), box(300, 40))
  slide(edit connector, 1, 260)
  connector.drag_label(at(120, 50))
  connector
}

const text = `{"source":{"box":{"x":0,"y":0,"width":100,"height":100},"attachment":{"fixed":["right",{"part":1,"whole":2}]}},`
  + `"target":{"box":{"x":300,"y":40,"width":100,"height":100},"attachment":"floating"},`
  + `"source_side":"right","target_side":"left",`
  + `"points":[{"x":100,"y":50},{"x":260,"y":50},{"x":260,"y":90},{"x":300,"y":90}],`
  + `"hand_placed":[1],"label":{"part":20,"whole":240}}`

test "hand-placed work survives a trip through JSON" {
  expect json.encode(edited().save()) == text
  var connector = Connector.restore(json.decode<Saved>(text))
  expect connector.label() == edited().label()
  drag_target(edit connector, 265, 40)
  expect drawn(connector) == "100,50 260,50 260,90 265,90"
}

test "points that aren't a tidy route between the ends are refused" {
  var saved = edited().save()
  saved.hand_placed = []
  saved.points = match each(0..5) {
    0 => []
    1 => [at(100, 50), at(300, 90)]
    2 => [at(100, 50), at(200, 50), at(260, 50), at(260, 90), at(300, 90)]
    3 => [at(101, 50), at(260, 50), at(260, 90), at(300, 90)]
    else => [at(100, 50), at(100, 90), at(300, 90)]
  }

  expect Connector.restore(saved) fails :not_a_route
}

test "sides that the points don't leave by are refused" {
  expect Connector.restore(Saved { ..edited().save(), source_side: :top }) fails :not_a_route
  expect Connector.restore(Saved { ..edited().save(), target_side: :top }) fails :not_a_route
}

test "a hand-placed segment that isn't there is refused" {
  expect Connector.restore(Saved { ..edited().save(), hand_placed: [3] }) fails :no_such_segment(3)
}

test "a route through a box is refused, unless there's no other" {
  var saved = Connector(fixed(0, 0, :right), fixed(-300, 0, :left)).save()
  saved.points = [at(100, 50), at(120, 50), at(120, 70), at(-320, 70), at(-320, 50), at(-300, 50)]
  expect Connector.restore(saved) fails :through_a_box
  expect Connector.restore(Connector(fixed(0, 0, :right), box(50, 0)).save()) succeeds
}

test "a save whose middle was tampered with is refused or else sound" (dx: i16, other: Saved) {
  var saved = edited().save()
  for i in [1, 2] { saved.points[i].x += dx }
  for candidate in [saved, other] {
    expect_sound(Connector.restore(candidate) catch _ { continue })
  }
}

test "a saved staircase of 2,000 segments that nobody placed is rerouted at once" {
  var points: List<Point> = [at(100, 50)]
  for step in 1..=1000 {
    points.extend([at(100 + 50 * step, 50 * step), at(100 + 50 * step, 50 + 50 * step)])
  }

  points.push(at(50_150, 50_050))
  plain = Connector(fixed(0, 0, :right), fixed(50_150, 50_000, :left)).save()
  var connector = Connector.restore(Saved { ..plain, points })
  drag_target(edit connector, 50_151, 50_000)
  expect drawn(connector) == "100,50 150,50 150,50050 50151,50050"
}
