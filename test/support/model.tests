// A slow and plain reading of the spec, which works on unit squares. It calls none of the package's
// code.
import ../../geometry { Coordinate, Rect }
import ../../request { Entry, Frame, Item }

pub fn rect(left: Coordinate, top: Coordinate, right: Coordinate, bottom: Coordinate) -> Rect {
  Rect { left, top, right, bottom }
}

// Paints each rectangle on a grid, and returns each square's owner, row by row. Returns none if a
// square is painted twice or not at all, or if any paint lands outside the frame.
pub fn paint(frame: Frame, rects: [Rect]) -> List<Int>? {
  var owners = List.filled(frame.width * frame.height, -1)
  for index, each in rects {
    for y in each.top..each.bottom {
      for x in each.left..each.right {
        if x >= frame.width or y >= frame.height { return none }
        if owners[y * frame.width + x] != -1 { return none }
        owners[y * frame.width + x] = index
      }
    }
  }

  if owners.has(-1) { none } else { owners }
}

pub fn obeys_spec(frame: Frame, items: [Item], rects: [Rect]) -> Bool {
  if rects.size != items.size { return false }
  owners = paint(frame, rects) else return false
  for index, item in items {
    var columns = Set<Int>(), rows = Set<Int>()
    for square, owner in owners {
      if owner != index { continue }
      columns.add(square % frame.width)
      rows.add(square / frame.width)
    }

    if not owners.has(index) { return false }
    if columns.size < item.min_width or rows.size < item.min_height { return false }
    if item.pins.has(:left) and not columns.has(0) { return false }
    if item.pins.has(:top) and not rows.has(0) { return false }
    if item.pins.has(:right) and not columns.has(frame.width - 1) { return false }
    if item.pins.has(:bottom) and not rows.has(frame.height - 1) { return false }
  }

  true
}

// Whether the locks and the sides are kept. It walks along each row and each column of the given
// rectangles, and checks every two items that it comes to.
pub fn obeys_kinds(frame: Frame, entries: [Entry], rects: [Rect]) -> Bool {
  for index, entry in entries {
    if entry.kind is :locked(given) and rects[index] != given { return false }
  }

  for y in 0..frame.height {
    row = owners_along(entries, List.filled_by(frame.width, x => (x, y)))
    for at, later in row {
      if row[..at].any(earlier => rects[earlier].right > rects[later].left) { return false }
    }
  }

  for x in 0..frame.width {
    column = owners_along(entries, List.filled_by(frame.height, y => (x, y)))
    for at, later in column {
      if column[..at].any(earlier => rects[earlier].bottom > rects[later].top) { return false }
    }
  }

  true
}

// The items whose given rectangles cover these squares, in the order that they're met.
fn owners_along(entries: [Entry], squares: [(Int, Int)]) -> List<Size> {
  var owners = List<Size>()
  for (x, y) in squares {
    for index, entry in entries {
      :locked(given) | :kept(given) = entry.kind else continue
      if given.left <= x < given.right and given.top <= y < given.bottom {
        owners.push_unique(index)
      }
    }
  }

  owners
}

// Whether every wall that the package placed is on the grid. It looks between each two squares that
// are side by side. With may_run_on, a wall may also be in line with a lock's side.
pub fn obeys_grid(
  frame: Frame,
  entries: [Entry],
  rects: [Rect],
  grid: Int,
  may_run_on: Bool = false,
) -> Bool {
  owners = paint(frame, rects) else return false
  var columns = Set<Int>(), rows = Set<Int>()
  for entry in entries {
    if may_run_on and entry.kind is :locked(given) {
      columns.extend([Int(given.left), Int(given.right)])
      rows.extend([Int(given.top), Int(given.bottom)])
    }
  }

  for square, owner in owners {
    (x, y) = (square % frame.width, square / frame.width)
    var past_stray_lines = List<Int>()
    if x % grid != 0 and not columns.has(x) { past_stray_lines.push(owners[square - 1]) }
    if y % grid != 0 and not rows.has(y) { past_stray_lines.push(owners[square - frame.width]) }
    for other in past_stray_lines {
      if other != owner and [owner, other].all(each => entries[each].kind is not :locked(_)) {
        return false
      }
    }
  }

  true
}

// The items that are over a quarter off their aims. A lock is aimed at its rectangle, and any other
// item at its share of the rest, or at what its minimum sides and pins need if that's more.
pub fn spoiled(frame: Frame, entries: [Entry], rects: [Rect]) -> Set<Int> {
  var low = 0.0, high = F64(frame.width * frame.height), items = Set<Int>()
  for _ in 0..100 {
    scale = (low + high) / 2.0
    total = entries.sum(entry => aim_of(frame, entry, scale))
    if total <= F64(frame.width * frame.height) { low = scale } else { high = scale }
  }

  for index, entry in entries {
    error = F64(rects[index].area()) / aim_of(frame, entry, low) - 1.0
    if error.abs() > 0.25 + 1e-12 { items.add(index) }
  }

  items
}

fn aim_of(frame: Frame, entry: Entry, scale: F64) -> F64 {
  if entry.kind is :locked(given) { return F64(given.area()) }
  Item { area, min_width, min_height, pins, .. } = entry.item
  width = if pins.has(:left) and pins.has(:right) { frame.width } else { max(min_width, 1) }
  height = if pins.has(:top) and pins.has(:bottom) { frame.height } else { max(min_height, 1) }
  max(scale * F64(area), F64(width * height))
}

// Counts the pairs of squares that are side by side, and belong one to a and one to b.
pub fn touching_squares(frame: Frame, owners: [Int], a: Int, b: Int) -> Int {
  var count = 0
  for square, owner in owners {
    if owner != a { continue }
    (x, y) = (square % frame.width, square / frame.width)
    if x > 0 and owners[square - 1] == b { count += 1 }
    if x < frame.width - 1 and owners[square + 1] == b { count += 1 }
    if y > 0 and owners[square - frame.width] == b { count += 1 }
    if y < frame.height - 1 and owners[square + frame.width] == b { count += 1 }
  }

  count
}

// Whether any layout at all obeys the spec.
pub fn has_layout(frame: Frame, items: [Item], placed: [Rect?]) -> Bool {
  has_revision(frame, items.map(item => Entry { item }), placed)
}

// The same, with its locks, sides and grid.
pub fn has_revision(frame: Frame, entries: [Entry], placed: [Rect?], grid: Int = 1) -> Bool {
  any_revision(frame, entries, placed, rects => obeys_grid(frame, entries, rects, grid))
}

// Whether some layout that keeps the locks and the sides passes a test. It tries every way to place
// the remaining items.
pub fn any_revision(
  frame: Frame,
  entries: [Entry],
  placed: [Rect?],
  passes: fn([Rect]) -> Bool,
) -> Bool {
  rects = placed.filter_map(each => each)
  items = entries.map(entry => entry.item)
  if rects.size == items.size {
    return obeys_spec(frame, items, rects) and obeys_kinds(frame, entries, rects) and passes(rects)
  }

  // Some item has to have its top left corner on the first square that's still free.
  for square in 0..frame.width * frame.height {
    (x, y) = (square % frame.width, square / frame.width)
    if rects.any(each => each.left <= x < each.right and each.top <= y < each.bottom) { continue }
    for index, item in items {
      if placed[index] is not none { continue }
      for right in x + max(item.min_width, 1)..=frame.width {
        for bottom in y + max(item.min_height, 1)..=frame.height {
          var next = copy placed
          next[index] = rect(x, y, right, bottom)
          if any_revision(frame, entries, next, passes) { return true }
        }
      }
    }

    break
  }

  false
}
