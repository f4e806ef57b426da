import ../test/support/model { rect }
import ./units { to_square_units }

fn asking(area: Int, min_side: Int = 1) -> Item {
  Item { x: 0, y: 0, area, min_width: min_side, min_height: min_side }
}

const frame = Frame { width: 10, height: 10 }

test "areas are scaled to fill the frame" {
  expect target_areas(frame, [asking(1), asking(3)]) == [25.0, 75.0]
  expect target_areas(frame, [asking(Int.max_value()), asking(Int.max_value())]) == [50.0, 50.0]
}

test "what a minimum takes comes out of the others, even if that brings one to its own minimum" {
  expect target_areas(frame, [asking(60), asking(10, 8), asking(30)]) == [24.0, 64.0, 12.0]
  expect target_areas(frame, [asking(60), asking(10, 8), asking(30, 4)]) == [20.0, 64.0, 16.0]
}

test "a locked item's area isn't used, and the others share what the locks leave" {
  lock = Entry { item: asking(each(1, 999)), kind: :locked(rect(0, 0, 2, 10)) }
  goals = Goals.of_revision(frame, [lock, Entry { item: asking(1) }, Entry { item: asking(3) }])
  expect goals.rooms.map(room => to_square_units(room.area)) == [20.0, 20.0, 60.0]
}
