// The rules that every answer has to follow, and a check of them that's proved. Nothing here knows
// how an answer is found.

must only panic explicitly

import ./geometry { Rect, Segment, Wall, is_solid, shared_length }
import ./request { Entry, Frame, Item, Wish }

// Each item has a rectangle that suits it, and each unit square of the frame is in exactly one.
pub spec fn follows_rules(frame: Frame, items: [Item], rects: [Rect]) -> Bool {
  rects.size == items.size
    and (every i in 0..items.size { suits(frame, items[i], rects[i]) })
    and has_no_overlap(rects)
    and has_no_gap(frame, rects)
}

pub spec fn suits(frame: Frame, item: Item, rect: Rect) -> Bool {
  0 <= rect.left < rect.right <= frame.width
    and 0 <= rect.top < rect.bottom <= frame.height
    and rect.right - rect.left >= item.min_width
    and rect.bottom - rect.top >= item.min_height
    and (not item.pins.has(:left) or rect.left == 0)
    and (not item.pins.has(:top) or rect.top == 0)
    and (not item.pins.has(:right) or rect.right == frame.width)
    and (not item.pins.has(:bottom) or rect.bottom == frame.height)
}

pub spec fn has_no_overlap(rects: [Rect]) -> Bool {
  every i in 0..rects.size {
    every j in 0..i { are_apart(rects[i], rects[j]) }
  }
}

pub spec fn are_apart(a: Rect, b: Rect) -> Bool {
  a.right <= b.left or b.right <= a.left or a.bottom <= b.top or b.bottom <= a.top
}

spec fn has_no_gap(frame: Frame, rects: [Rect]) -> Bool {
  every x in 0..frame.width {
    every y in 0..frame.height { is_covered(rects, x, y) }
  }
}

spec fn is_covered(rects: [Rect], x: Int, y: Int) -> Bool {
  any rect in rects { rect.left <= x < rect.right and rect.top <= y < rect.bottom }
}

// Tests the rules, in a time that depends on the number of rectangles and not on the frame's size.
pub fn is_division(frame: Frame, items: [Item], rects: [Rect]) -> Bool {
  // It never turns down a good layout either, which would make divide panic.
  claim result == follows_rules(frame, items, rects)

  if rects.size != items.size { return false }
  for i, rect in rects {
    if not is_suitable(frame, items[i], rect) { return false }
    if rects[..i].any(other => rect.overlaps(other)) { return false }
  }

  fills(frame, rects)
}

pub fn is_suitable(frame: Frame, item: Item, rect: Rect) -> Bool {
  claim result == suits(frame, item, rect)

  rect.right <= frame.width
    and rect.bottom <= frame.height
    and rect.width() >= max(item.min_width, 1)
    and rect.height() >= max(item.min_height, 1)
    and item.pins.all(edge => match edge {
      :left => rect.left == 0
      :top => rect.top == 0
      :right => rect.right == frame.width
      :bottom => rect.bottom == frame.height
    })
}

// If there's a gap, it has a top left corner, with a rectangle or the frame on its left and another
// above it. So only the places where a right side meets a bottom side have to be looked at.
fn fills(frame: Frame, rects: [Rect]) -> Bool {
  claim result == has_no_gap(frame, rects)

  if not is_filled_at(frame, rects, 0, 0) { return false }
  if not rects.all(rect => fills_corners_of(frame, rects, rect)) { return false }
  prove has_no_gap(frame, rects) by {
    prove every x in 0..frame.width {
      every y in 0..frame.height { is_covered(rects, x, y) }
    } by {
      corners_are_enough(frame, rects, x, y)
    }
  }

  true
}

fn fills_corners_of(frame: Frame, rects: [Rect], rect: Rect) -> Bool {
  claim result == has_filled_corners(frame, rects, rect)

  (rect.top > 0 or is_filled_at(frame, rects, rect.right, 0))
    and (rect.left > 0 or is_filled_at(frame, rects, 0, rect.bottom))
    and rects.all(above => {
      not makes_corner(rect, above) or is_filled_at(frame, rects, rect.right, above.bottom)
    })
}

fn makes_corner(beside: Rect, above: Rect) -> Bool {
  above.left <= beside.right < above.right and beside.top <= above.bottom < beside.bottom
}

fn is_filled_at(frame: Frame, rects: [Rect], x: Int, y: Int) -> Bool {
  claim result == is_filled(frame, rects, x, y)

  x >= frame.width or y >= frame.height or rects.any(rect => rect.covers(x, y))
}

spec fn is_filled(frame: Frame, rects: [Rect], x: Int, y: Int) -> Bool {
  x >= frame.width or y >= frame.height or is_covered(rects, x, y)
}

spec fn has_filled_corners(frame: Frame, rects: [Rect], rect: Rect) -> Bool {
  (rect.top > 0 or is_filled(frame, rects, rect.right, 0))
    and (rect.left > 0 or is_filled(frame, rects, 0, rect.bottom))
    and every above in rects {
      not makes_corner(rect, above) or is_filled(frame, rects, rect.right, above.bottom)
    }
}

// The squares to the left of x, y and above it are covered, by induction. Either one of their
// rectangles covers x, y too, or the two make a corner there.
proof fn corners_are_enough(frame: Frame, rects: [Rect], x: Int, y: Int) {
  require 0 <= x < frame.width, 0 <= y < frame.height
  require is_filled(frame, rects, 0, 0)
  require every rect in rects { has_filled_corners(frame, rects, rect) }
  claim is_covered(rects, x, y)
  decreases x + y

  if x > 0 { corners_are_enough(frame, rects, x - 1, y) }
  if y > 0 { corners_are_enough(frame, rects, x, y - 1) }
}

// No item is loose, and these are the rectangles that they were given.
pub spec fn are_given(entries: [Entry], rects: [Rect]) -> Bool {
  rects.size == entries.size and every i in 0..entries.size {
    entries[i].kind is :locked(given) | :kept(given) and rects[i] == given
  }
}

// Each locked item has exactly its rectangle.
pub spec fn keeps_locks(entries: [Entry], rects: [Rect]) -> Bool {
  rects.size == entries.size and every i in 0..entries.size {
    if entries[i].kind is :locked(given) { rects[i] == given }
  }
}

// No two items that are kept or locked have changed sides.
pub spec fn keeps_sides(entries: [Entry], rects: [Rect]) -> Bool {
  rects.size == entries.size and every a in 0..entries.size {
    every b in 0..entries.size { keep_sides(entries[a], entries[b], rects[a], rects[b]) }
  }
}

// If a was left of b on some horizontal line, it's still wholly left of it, and likewise above.
spec fn keep_sides(a: Entry, b: Entry, new_a: Rect, new_b: Rect) -> Bool {
  :locked(old_a) | :kept(old_a) = a.kind else return true
  :locked(old_b) | :kept(old_b) = b.kind else return true
  if not (is_solid(old_a) and is_solid(old_b)) { return true }
  share_a_row = old_a.top < old_b.bottom and old_b.top < old_a.bottom
  share_a_column = old_a.left < old_b.right and old_b.left < old_a.right
  (if share_a_row and old_a.left < old_b.left { new_a.right <= new_b.left })
    and (if share_a_column and old_a.top < old_b.top { new_a.bottom <= new_b.top })
}

// Tests the rules that a revision has besides those of a division.
pub fn is_revision(entries: [Entry], rects: [Rect]) -> Bool {
  claim result == (keeps_locks(entries, rects) and keeps_sides(entries, rects))

  if rects.size != entries.size { return false }
  for a, entry in entries {
    if entry.kind is :locked(given) and rects[a] != given { return false }
    for b, other in entries {
      if changes_sides(entry, other, rects[a], rects[b]) { return false }
    }
  }

  true
}

fn changes_sides(a: Entry, b: Entry, new_a: Rect, new_b: Rect) -> Bool {
  claim result == not keep_sides(a, b, new_a, new_b)

  old_a = a.given() else return false
  old_b = b.given() else return false
  if old_a.is_empty() or old_b.is_empty() { return false }
  across = min(old_a.right, old_b.right) - max(old_a.left, old_b.left)
  down = min(old_a.bottom, old_b.bottom) - max(old_a.top, old_b.top)
  (down > 0 and old_a.left < old_b.left and new_a.right > new_b.left)
    or (across > 0 and old_a.top < old_b.top and new_a.bottom > new_b.top)
}

// Each wall lies on a grid line, unless it's in line with a side of a locked item.
pub spec fn follows_grid(grid: Int, entries: [Entry], walls: [Wall]) -> Bool {
  every wall in walls {
    lies_on_grid(grid, wall.segment) or any entry in entries { lies_by_lock(entry, wall.segment) }
  }
}

pub spec fn lies_on_grid(grid: Int, line: Segment) -> Bool {
  grid > 0 and if line.x1 == line.x2 { line.x1 % grid == 0 } else { line.y1 % grid == 0 }
}

spec fn lies_by_lock(entry: Entry, line: Segment) -> Bool {
  :locked(lock) = entry.kind else return false
  (line.x1 == line.x2 and (line.x1 == lock.left or line.x1 == lock.right))
    or (line.x1 != line.x2 and (line.y1 == lock.top or line.y1 == lock.bottom))
}

// Tests the rule on the grid. A first draft has no entries.
pub fn are_on_grid(grid: Int, entries: [Entry], walls: [Wall]) -> Bool {
  require grid > 0
  claim result == follows_grid(grid, entries, walls)

  walls.all(wall => {
    wall.segment.is_on_grid(grid) or entries.any(entry => is_in_line(entry, wall.segment))
  })
}

fn is_in_line(entry: Entry, line: Segment) -> Bool {
  claim result == lies_by_lock(entry, line)

  :locked(lock) = entry.kind else return false
  if line.x1 == line.x2 {
    [lock.left, lock.right].has(line.x1)
  } else {
    [lock.top, lock.bottom].has(line.y1)
  }
}

// Returns the indexes of the wishes that the rectangles don't meet, in order.
pub fn unmet_wishes(rects: [Rect], wishes: [Wish]) -> List<Size> {
  require every wish in wishes { 0 <= wish.a < rects.size and 0 <= wish.b < rects.size }
  claim lists_unmet(rects, wishes, result) and are_rising(result)

  var unmet = List<Size>()
  for index, wish in wishes {
    if shared_length(rects[wish.a], rects[wish.b]) < wish.length { unmet.push(index) }
  }

  unmet
}

pub spec fn lists_unmet(rects: [Rect], wishes: [Wish], unmet: [Size]) -> Bool {
  (every index in unmet { index < wishes.size }) and every index, wish in wishes {
    0 <= wish.a < rects.size
      and 0 <= wish.b < rects.size
      and unmet.has(index) == (contact(rects[wish.a], rects[wish.b]) < wish.length)
  }
}

// The indexes are in order, and none is repeated.
pub spec fn are_rising(indexes: [Size]) -> Bool {
  every j in 0..indexes.size {
    every i in 0..j { indexes[i] < indexes[j] }
  }
}

// How much wall two rectangles share, stated apart from the code that measures it.
spec fn contact(a: Rect, b: Rect) -> Int {
  down = min(a.bottom, b.bottom) - max(a.top, b.top)
  across = min(a.right, b.right) - max(a.left, b.left)
  if across == 0 { max(down, 0) } else if down == 0 { max(across, 0) } else { 0 }
}
