// Checks that a layout is found for small requests that are as tight as can be. It takes every way
// to divide a grid into a few pieces, and asks for those pieces back, with no room to spare.

import abut { Edge, Item, Options, Rect, divide }
import ./support/divisions { all_divisions, frame }
import ./support/planted { lies_on }

const division_count = 3834

fn main() -> u8 {
  divisions = all_divisions()
  var lost = 0
  for pieces in divisions {
    for is_pinned in [true, false] {
      items = pieces.map(piece => item_for(piece, is_pinned))
      for seed in 0..12 {
        _ = divide(frame, items, [], Options { effort: 0, seed }) catch problem {
          Log.line("{problem}, with seed {seed}: {items}")
          lost += 1
        }
      }
    }
  }

  Console.print("{lost} requests got no layout, from {divisions.size} divisions")
  if lost == 0 and divisions.size == division_count { 0 } else { 1 }
}

// The sketch has every item at one place, so it's no help.
fn item_for(piece: Rect, is_pinned: Bool) -> Item {
  pins = Edge.all.filter(edge => is_pinned and lies_on(frame, piece, edge))
  Item { x: 0, y: 0, area: 1, min_width: piece.width(), min_height: piece.height(), pins }
}
