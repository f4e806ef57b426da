// How much can be packed into a frame without overlap. These lemmas are for the proof that a
// request which is called impossible has no layout. They count unit squares, a line at a time.

import ./geometry { Rect }
import ./request { Frame }
import ./rules { has_no_overlap }

pub spec fn is_packing(frame: Frame, rects: [Rect]) -> Bool {
  has_no_overlap(rects) and every rect in rects {
    rect.left <= rect.right <= frame.width and rect.top <= rect.bottom <= frame.height
  }
}

pub spec fn area_of(rect: Rect) -> Int { (rect.right - rect.left) * (rect.bottom - rect.top) }

// How many squares of column x a rectangle covers, above row y.
pub spec fn in_column(rect: Rect, x: Int, y: Int) -> Int {
  if rect.left <= x < rect.right { max(min(rect.bottom, y) - rect.top, 0) } else { 0 }
}

// How many squares of row y a rectangle covers, to the left of column x.
pub spec fn in_row(rect: Rect, x: Int, y: Int) -> Int {
  if rect.top <= y < rect.bottom { max(min(rect.right, x) - rect.left, 0) } else { 0 }
}

spec fn on_square(rect: Rect, x: Int, y: Int) -> Int {
  if rect.left <= x < rect.right and rect.top <= y < rect.bottom { 1 } else { 0 }
}

spec fn area_left_of(rect: Rect, x: Int) -> Int {
  max(min(rect.right, x) - rect.left, 0) * (rect.bottom - rect.top)
}

proof fn square_holds_one(rects: [Rect], x: Int, y: Int) {
  require has_no_overlap(rects)
  claim rects.sum(rect => on_square(rect, x, y)) <= 1
  decreases rects.size

  if rects.size > 0 {
    others = rects[..rects.size - 1]
    square_holds_one(others, x, y)
  }
}

pub proof fn column_fits(rects: [Rect], x: Int, y: Int) {
  require has_no_overlap(rects), y >= 0
  claim rects.sum(rect => in_column(rect, x, y)) <= y
  decreases y

  if y > 0 {
    column_fits(rects, x, y - 1)
    square_holds_one(rects, x, y - 1)
    prove rects.sum(rect => in_column(rect, x, y))
      == rects.sum(rect => in_column(rect, x, y - 1)) + rects.sum(rect => on_square(rect, x, y - 1))
  }
}

pub proof fn row_fits(rects: [Rect], x: Int, y: Int) {
  require has_no_overlap(rects), x >= 0
  claim rects.sum(rect => in_row(rect, x, y)) <= x
  decreases x

  if x > 0 {
    row_fits(rects, x - 1, y)
    square_holds_one(rects, x - 1, y)
    prove rects.sum(rect => in_row(rect, x, y))
      == rects.sum(rect => in_row(rect, x - 1, y)) + rects.sum(rect => on_square(rect, x - 1, y))
  }
}

proof fn columns_fit(frame: Frame, rects: [Rect], x: Int) {
  require is_packing(frame, rects), frame.height >= 0, x >= 0
  claim rects.sum(rect => area_left_of(rect, x)) <= x * frame.height
  decreases x

  if x > 0 {
    columns_fit(frame, rects, x - 1)
    column_fits(rects, x - 1, frame.height)
    prove every rect in rects {
      area_left_of(rect, x) == area_left_of(rect, x - 1) + in_column(rect, x - 1, frame.height)
    }

    prove rects.sum(rect => area_left_of(rect, x))
      == rects.sum(rect => area_left_of(rect, x - 1))
        + rects.sum(rect => in_column(rect, x - 1, frame.height))
  }
}

pub proof fn areas_fit(frame: Frame, rects: [Rect]) {
  require is_packing(frame, rects), frame.width >= 0, frame.height >= 0
  claim rects.sum(rect => area_of(rect)) <= frame.width * frame.height

  columns_fit(frame, rects, frame.width)
}
