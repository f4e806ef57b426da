// Requests whose areas can only come right if many walls slide together.
import abut { Frame, Item, Options, Wish, divide }

fn hall(x: Int) -> Item { Item { x, y: 0, area: 1000, pins: [:top, :bottom] } }

fn stall(x: Int, min_width: Int) -> Item { Item { ..hall(x), area: 1, min_width } }

test "two halls are equal, with a long row of stalls at their minimum between them" {
  items = List.filled_by(32, x => if x is 0 | 31 { hall(x) } else { stall(1, 50) })
  wishes = List.filled_by(31, a => Wish { a, b: a + 1, length: 10 })
  layout = divide(Frame { width: 2500, height: 100 }, items, wishes)
  expect (layout.rects[0].width(), layout.rects[31].width()) == (500, 500)
  expect layout.unmet == []
}
