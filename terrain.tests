import ./geometry { half }
import ./lines { down }

const left = End { box: Rect { x: 0, y: 0, width: 100, height: 100 } }
const all = Span { low: -1000, high: 1000 }

fn beside(x: Int) -> Terrain { Terrain(left, End { box: Rect { ..left.box, x } }, 20) }

test "a line crosses a box only between its edges" {
  expect [0, 1, 99, 100].map(x => beside(300).crossing(down(x), all)) == [0, 100, 100, 0]
}

test "a line is crowded within the margin" {
  expect [100, 119, 120].map(x => beside(300).crowding(down(x), all, :bottom)) == [140, 140, 0]
}

test "an end segment isn't crowded by its own box" {
  expect beside(300).crowding(down(50), Span { low: 100, high: 200 }, :bottom) == 0
}

test "boxes that are close leave a way between them" {
  target = End { box: Rect { ..left.box, x: 110 }, attachment: :fixed(:left, half) }
  terrain = Terrain(left, target, 20)
  expect [104, 105, 106].map(x => terrain.crowding(down(x), all, :bottom)) == [140, 0, 140]
  expect terrain.middles == [down(105)]
}

test "between floating ends, the way has to be a margin wide" {
  expect beside(120).crowding(down(110), all, :bottom) == 0
  expect beside(119).crowding(down(110), all, :bottom) == 280
}
