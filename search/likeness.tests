import ../test/support/model { rect }
import ../request { Frame, Item }

// Their middles are at 10, 10 and 30, 10, and 20, 30.
const rects = [rect(0, 0, 20, 20), rect(20, 0, 40, 20), rect(0, 20, 40, 40)]

fn sketched(points: [(Int, Int)]) -> Goals {
  Goals.new(Frame { width: 40, height: 40 }, points.map(((x, y)) => Item { x, y, area: 1 }))
}

test "a sketch is within the distance that its best origin and scale leave" {
  goals = sketched([(100, 100), (300, 100), (260, 300)])
  expect is_within(goals, rects, 3.01) and not is_within(goals, rects, 2.99)
}

test "a stretched sketch only fits if it may be stretched" {
  goals = sketched([(0, 0), (100, 0), (50, 1)])
  expect holds_points(goals, rects) and misfit(goals, rects) < 1e-9
  expect not is_within(goals, rects, 4.0) and misfit(goals, rects, may_stretch: false) > 1.0
}

test "a mirrored sketch doesn't fit" {
  goals = sketched([(30, 10), (10, 10), (20, 30)])
  expect not is_within(goals, rects, 4.0) and not holds_points(goals, rects)
  expect misfit(goals, rects) > 1.0
}
