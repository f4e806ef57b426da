// Tables of equal cells, which should come back as they were sketched.
import abut { Frame, Item, Options, Rect, Wish, divide }
import ../model { rect }

data Table { rows: Size, columns: Size, width: Int = 300, height: Int = 300 }

fn Table.frame(self) -> Frame { Frame { width: @columns * @width, height: @rows * @height } }

// Row by row.
fn Table.cells(self) -> List<Rect> {
  List.filled_by(@rows * @columns, index => {
    (left, top) = (index % @columns * @width, index / @columns * @height)
    rect(left, top, left + @width, top + @height)
  })
}

fn item_at(cell: Rect) -> Item {
  Item { x: (cell.left + cell.right) / 2, y: (cell.top + cell.bottom) / 2, area: 1 }
}

fn Table.items(self) -> List<Item> { @cells().map(cell => item_at(cell)) }

fn Table.expect_from(self, items: [Item], wishes: [Wish] = []) {
  expect divide(@frame(), items, wishes, Options { seed: each(0..8) }).rects == @cells()
}

const nine = Table { rows: 3, columns: 3 }

test "nine equal blocks come back as nine squares" {
  items = each(nine.items(), List.filled_by(9, i => Item { x: i % 3, y: i / 3, area: 1 }))
  neighbors: List<Wish> = [0, 1, 3, 4, 6, 7].map(a => Wish { a, b: a + 1, length: 90 })
  nine.expect_from(items, each([], neighbors))
}

test "two rows of five cells come back as those cells" {
  wide = Table { rows: 2, columns: 5, width: 400 }
  wide.expect_from(wide.items())
}

test "every table of squares up to 8 by 8 comes back as its cells" {
  squares = Table { rows: each(2..9), columns: each(2..9) }
  squares.expect_from(squares.items())
}
