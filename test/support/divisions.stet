// Lists every way to divide a small grid into a few pieces.

import ../../geometry { Rect, shared_walls }
import ../../request { Frame, Wish }

const max_pieces = 6

// The grid's lines are uneven, so that few pieces can stand in for each other.
const columns: List<Int> = [0, 320, 530, 970, 1400]
const rows: List<Int> = [0, 300, 580, 690, 1000]
pub const frame = Frame { width: 1400, height: 1000 }

pub fn all_divisions() -> List<List<Rect>> { completions([]) }

// Asks for a doorway in each wall. No wall on the grid is too short for one.
pub fn wishes_for(pieces: [Rect]) -> List<Wish> {
  shared_walls(pieces).map(wall => Wish { a: wall.a, b: wall.b, length: 90 })
}

// Every division of the grid that starts with these pieces.
fn completions(pieces: [Rect]) -> List<List<Rect>> {
  decreases max_pieces - pieces.size

  (left, top) = first_gap(pieces) else return [copy pieces]
  var found = List<List<Rect>>()
  if pieces.size >= max_pieces { return found }
  for right in columns.filter(x => x > left) {
    for bottom in rows.filter(y => y > top) {
      piece = Rect { left, top, right, bottom }
      if not pieces.any(other => other.overlaps(piece)) {
        found.append(completions(pieces + [piece]))
      }
    }
  }

  found
}

fn first_gap(pieces: [Rect]) -> (Int, Int)? {
  for y in rows[..rows.size - 1] {
    for x in columns[..columns.size - 1] {
      if not pieces.any(piece => piece.covers(x, y)) { return (x, y) }
    }
  }

  none
}
