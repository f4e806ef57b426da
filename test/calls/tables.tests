// Tables of equal cells, which should come back as they were sketched.
import abut { Edge, Entry, Frame, Item, Options, Rect, Wish, divide, revise }
import random
import ../support/model { rect }
import ../support/planted { lies_on }

data Table { rows: Size, columns: Size, width: Int = 300, height: Int = 300 }

fn Table.frame(self) -> Frame { Frame { width: @columns * @width, height: @rows * @height } }

// Row by row.
fn Table.cells(self) -> List<Rect> {
  List.filled_by(@rows * @columns, index => {
    (left, top) = (index % @columns * @width, index / @columns * @height)
    rect(left, top, left + @width, top + @height)
  })
}

fn item_at(cell: Rect) -> Item {
  Item { x: (cell.left + cell.right) / 2, y: (cell.top + cell.bottom) / 2, area: 1 }
}

fn Table.items(self) -> List<Item> { @cells().map(cell => item_at(cell)) }

fn Table.expect_from(self, items: [Item], wishes: [Wish] = []) {
  expect divide(@frame(), items, wishes, Options { seed: each(0..8) }).rects == @cells()
}

const nine = Table { rows: 3, columns: 3 }

test "nine equal blocks come back as nine squares" {
  items = each(nine.items(), List.filled_by(9, i => Item { x: i % 3, y: i / 3, area: 1 }))
  neighbors: List<Wish> = [0, 1, 3, 4, 6, 7].map(a => Wish { a, b: a + 1, length: 90 })
  nine.expect_from(items, each([], neighbors))
}

test "two rows of five cells come back as those cells" {
  wide = Table { rows: 2, columns: 5, width: 400 }
  wide.expect_from(wide.items())
}

test "every table of squares up to 8 by 8 comes back as its cells" {
  squares = Table { rows: each(2..9), columns: each(2..9) }
  squares.expect_from(squares.items())
}

test "a table gives way to a wish, a pin or a minimum side that it doesn't keep" {
  var items = nine.items(), wishes = List<Wish>()
  match each(0..3) {
    0 => wishes.push(Wish { a: 0, b: 8, length: 90 })
    1 => items[4].pins = [:top]
    else => items[4].min_width = 301
  }

  layout = divide(nine.frame(), items, wishes, Options { effort: 400 })
  expect layout.unmet == [] and layout.rects != nine.cells()
}

test "a table that's on the grid comes back, and one that's off it isn't read as a floor" {
  expect divide(nine.frame(), nine.items(), [], Options { grid: 100 }).rects == nine.cells()
  rects = divide(nine.frame(), nine.items(), [], Options { grid: 40 }).rects
  expect rects.all(each => each.width() < 900 and each.height() < 900)
}

test "any table comes back as its cells, with any minimums, pins and wishes that it keeps" (
  seed: Int,
) {
  var rng = random.new(seed)
  (rows, columns) = (rng.between(2, rng.between(3, 10)), rng.between(2, rng.between(3, 10)))
  width = rng.between(1, 999)
  drawn = Table { rows, columns, width, height: rng.between(width.ceil_div(3), 3 * width) }
  (origin, scale, area) = (rng.between(-9999, 9999), rng.between(1, 9), rng.between(1, 999))
  is_bare = rng.chance(0.5)
  var cells = drawn.cells()
  rng.shuffle(edit cells)
  items = cells.map(cell => {
    middle = item_at(cell)
    item = Item { x: origin + scale * middle.x, y: scale * middle.y, area }
    if is_bare { return item }
    Item {
      ..item,
      min_width: min(rng.below(2 * drawn.width), drawn.width),
      min_height: min(rng.below(2 * drawn.height), drawn.height),
      pins: Edge.all.filter(edge => lies_on(drawn.frame(), cell, edge) and rng.chance(0.2)),
    }
  })

  var wishes = List<Wish>()
  for a, cell in cells {
    for (x, y, wall) in [(cell.right, cell.top, cell.height()), (cell.left, cell.bottom, width)] {
      b = cells.find_where(other => other.covers(x, y)) else continue
      if not is_bare and rng.chance(0.3) {
        wishes.push(Wish { a, b, length: rng.between(1, wall) })
      }
    }
  }

  expect divide(drawn.frame(), items, wishes, Options { seed }).rects == cells
}

test "a table's sketch may have two scales, and steps that differ by two units" {
  nine.expect_from(List.filled_by(9, i => Item {
    x: [0, 100, 202][i % 3],
    y: [0, 7, 14][i / 3],
    area: 1,
  }))
}

test "a table that's rounded keeps its cells in their places" {
  given = Table { ..nine, width: 310, height: 310 }
  entries = given.cells().map(cell => Entry { item: item_at(cell), kind: :kept(cell) })
  lines = [0, 300, 600, 930]
  expect revise(given.frame(), entries, [], Options { grid: 100, seed: each(0..8) }).rects
    == List.filled_by(9, i => rect(lines[i % 3], lines[i / 3], lines[i % 3 + 1], lines[i / 3 + 1]))
}

// A cell's place is beside the same neighbors, in its row and in its column.
fn expect_rounded_in_place(seed: Int) {
  var rng = random.new(seed)
  (rows, columns) = (rng.between(2, 6), rng.between(2, 6))
  drawn = Table { rows, columns, width: rng.between(200, 600), height: rng.between(200, 600) }
  draft = divide(drawn.frame(), drawn.items()).rects
  entries = draft.map(cell => Entry { item: item_at(cell), kind: :kept(cell) })
  grid = rng.between(2, 100)
  layout = revise(drawn.frame(), entries, [], Options { grid, effort: 400, seed })
  expect layout.walls.all(wall => wall.segment.is_on_grid(grid))
  for index, cell in layout.rects {
    if index % columns > 0 { expect layout.rects[index - 1].right == cell.left }
    if index >= columns { expect layout.rects[index - columns].bottom == cell.top }
  }
}

test "any table that's drafted on a grid of 1 and then rounded keeps its cells in their places" (
  seed: Int,
) {
  expect_rounded_in_place(seed)
}

test "a table's cells keep their places, though rounding takes a row off its old middle" {
  expect_rounded_in_place(-230087355652888)
}
