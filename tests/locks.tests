// Walls that run on from a lock that's off the grid. The ticket's cases are tried with eight seeds.
import abut { Entry, Frame, Item, Options, Rect, Wish, revise }
import ../bench/planted { Recipe, plant }
import ../model { rect }

// Each item asks for its rectangle's area, and is kept unless it's among the locks.
fn entries_for(given: [Rect], locks: [Int]) -> List<Entry> {
  List.filled_by(given.size, index => Entry {
    item: Item { x: 0, y: 0, area: given[index].area(), min_width: 100, min_height: 100 },
    kind: if locks.has(index) { :locked(given[index]) } else { :kept(given[index]) },
  })
}

fn on(grid: Int) -> Options { Options { grid, seed: each(0..8) } }

const five_rooms: List<Rect> = [
  rect(702, 0, 1350, 360),
  rect(0, 0, 702, 630),
  rect(0, 630, 702, 900),
  rect(702, 360, 935, 900),
  rect(935, 360, 1350, 900),
]

test "a wall runs on from a lock, if ending it would double a room" {
  expect revise(Frame { width: 1350, height: 900 }, entries_for(five_rooms, [0]), [], on(30)).rects
    == five_rooms[..3] + [rect(702, 360, 930, 900), rect(930, 360, 1350, 900)]
}

test "one wall that has to run on doesn't keep another off the grid" {
  given = [
    rect(0, 0, 1200, 400),
    rect(0, 400, 1200, 505),
    rect(0, 505, 500, 900),
    rect(500, 505, 700, 900),
    rect(700, 505, 1200, 900),
    rect(1200, 0, 1660, 400),
    rect(1660, 0, 2200, 400),
    rect(1200, 400, 1660, 900),
    rect(1660, 400, 2200, 900),
  ]

  doors: List<Wish> = [0, 2, 3, 4].map(b => Wish { a: 1, b, length: 90 })
  layout = revise(Frame { width: 2200, height: 900 }, entries_for(given, [3, 6]), doors, on(100))
  expect layout.unmet == []
  expect layout.rects == given[..7] + [rect(1200, 400, 1700, 900), rect(1700, 400, 2200, 900)]
}

// A house with true areas and from one to three locks, which has no wishes half of the time.
data House { frame: Frame, entries: List<Entry>, wishes: List<Wish>, given: List<Rect> }

fn House.new(seed: Int) -> House {
  planted = plant(Recipe { count: 5 + seed.floor_mod(7) }, seed)
  House {
    frame: planted.frame,
    entries: entries_for(planted.answer, [0, 2, 4][..1 + seed.floor_mod(3)]),
    wishes: if seed % 2 == 0 { planted.wishes } else { [] },
    given: planted.answer,
  }
}

fn House.is_within_a_quarter(self, index: Size, now: Rect) -> Bool {
  4 * (now.area() - @given[index].area()).abs() <= @given[index].area()
}

test "rounding a house around its locks leaves no area over a quarter off" {
  house = House(each(0..60))
  layout = revise(house.frame, house.entries, house.wishes, Options { grid: 30 })
  expect layout.unmet == []
  for index, now in layout.rects { expect house.is_within_a_quarter(index, now) }
}
