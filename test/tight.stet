// Checks that a layout is found for small requests that are as tight as can be. It takes every way
// to divide a grid into a few pieces, and asks for those pieces back, with no room to spare.

import abut { Edge, Frame, Item, Options, Rect, divide }

const max_pieces = 6
const division_count = 3834

// The grid's lines are uneven, so that few pieces can stand in for each other.
const columns: List<Int> = [0, 320, 530, 970, 1400]
const rows: List<Int> = [0, 300, 580, 690, 1000]
const frame = Frame { width: 1400, height: 1000 }

fn main() -> u8 {
  divisions = completions([])
  var lost = 0
  for pieces in divisions {
    for is_pinned in [true, false] {
      items = pieces.map(piece => item_for(piece, is_pinned))
      _ = divide(frame, items, [], Options { effort: 0 }) catch problem {
        Log.line("{problem}: {items}")
        lost += 1
      }
    }
  }

  Console.print("{lost} requests got no layout, from {divisions.size} divisions")
  if lost == 0 and divisions.size == division_count { 0 } else { 1 }
}

// Every division of the grid that starts with these pieces.
fn completions(pieces: [Rect]) -> List<List<Rect>> {
  decreases max_pieces - pieces.size

  (left, top) = first_gap(pieces) else return [copy pieces]
  var found = List<List<Rect>>()
  if pieces.size >= max_pieces { return found }
  for right in columns.filter(x => x > left) {
    for bottom in rows.filter(y => y > top) {
      piece = Rect { left, top, right, bottom }
      if not pieces.any(other => other.overlaps(piece)) {
        found.append(completions(pieces + [piece]))
      }
    }
  }

  found
}

fn first_gap(pieces: [Rect]) -> (Int, Int)? {
  for y in rows[..rows.size - 1] {
    for x in columns[..columns.size - 1] {
      if not pieces.any(piece => piece.covers(x, y)) { return (x, y) }
    }
  }

  none
}

// The sketch has every item at one place, so it's no help.
fn item_for(piece: Rect, is_pinned: Bool) -> Item {
  pins = Edge.all.filter(
    edge => is_pinned and match edge {
      :left => piece.left == 0
      :top => piece.top == 0
      :right => piece.right == frame.width
      :bottom => piece.bottom == frame.height
    }
  )

  Item { x: 0, y: 0, area: 1, min_width: piece.width(), min_height: piece.height(), pins }
}
