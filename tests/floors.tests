// Floors of corridors with rows of rooms along them, which should come back as they were sketched.
import abut { Frame, Item, Options, Rect, Wish, divide }
import ../bench/floors { Floor, Recipe, Strip, corridor, draw, row }

fn expect_as_sketched(floor: Floor) {
  layout = divide(floor.frame, floor.items, floor.wishes, Options { seed: each(0..8) })
  expect layout.unmet == []
  expect floor.wrong_areas(layout.rects) == 0
  expect floor.strays(layout.rects) == 0
}

fn offices(count: Size) -> Floor {
  Floor([row([300], count / 2), corridor(150 * count), row([300], count / 2)])
}

fn mixed_widths(times: Size) -> Floor {
  Floor([row([300, 400, 500], times), corridor(1200 * times), row([600, 300, 300], times)])
}

test "even offices all get their doors" { expect_as_sketched(offices(each(40, 60, 200))) }

test "the offices of a small floor stay in their places" {
  expect_as_sketched(offices(each(10, 20)))
}

test "offices of mixed widths all get their doors" { expect_as_sketched(mixed_widths(4)) }

test "a rough sketch of an upright corridor is followed" {
  var floor = mixed_widths(8)
  for index, edit item in floor.items {
    error = if index % 2 == 1 { 60 } else { -60 }
    item.x += error
    item.y += error
  }

  floor.turn()
  expect_as_sketched(floor)
}

test "a row on one side of a corridor stays there" {
  expect_as_sketched(Floor([row([300], 40), corridor(12_000)]))
}

test "two corridors each keep their own rows" {
  wing: List<Strip> = [row([300], 30), corridor(9000), row([300], 30)]
  expect_as_sketched(Floor(wing + wing))
}

test "a hall in a square frame has a wall with each of its 160 stalls" {
  stalls = List.filled_by(160, i => Item { x: i % 80, y: i / 80 * 2, area: 10 })
  stands = List.filled_by(160, i => {
    (left, top) = (i % 80 * 125, i / 80 * 6000)
    Rect { left, top, right: left + 125, bottom: top + 4000 }
  })

  expect_as_sketched(Floor {
    frame: Frame { width: 10_000, height: 10_000 },
    items: [Item { x: 40, y: 1, area: 400 }] + stalls,
    wishes: List.filled_by(160, i => Wish { a: 0, b: i + 1, length: 10 }),
    answer: [Rect { left: 0, top: 4000, right: 10_000, bottom: 6000 }] + stands,
  })
}

fn expect_followed(floor: Floor) {
  layout = divide(floor.frame, floor.items, floor.wishes)
  expect layout.unmet == []
  expect floor.wrong_areas(layout.rects) == 0
  expect floor.strays(layout.rects) == 0 or floor.could_be(layout.rects)
}

test "on any floor, every room gets its door and keeps its place" {
  expect_followed(draw(Recipe { narrowest: each(240, 300) }, each(0..40)))
}
