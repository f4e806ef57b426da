// Checks that pins and minimum sides never trap the search. It takes every way to divide a grid
// into a few pieces, and wishes for each of their walls. Enough effort has to meet all of those
// wishes.

import abut { Edge, Item, Options, Rect, Wish, divide }
import ./support/divisions { all_divisions, frame, wishes_for }
import ./support/planted { lies_on }

// Most requests need only the first, which keeps this quick.
const efforts: List<u32> = [100, 400, 1000, 4000, 16_000, 64_000]
const request_count = 3834 * 6

fn main() -> u8 {
  var asked = 0, trapped = 0
  for pieces in all_divisions() {
    wishes = wishes_for(pieces)
    for is_pinned in [true, false] {
      for min_percent in [0, 80, 100] {
        items = pieces.map(piece => item_for(piece, is_pinned, min_percent))
        asked += 1
        if meets_all(items, wishes) { continue }
        Log.line("trapped, with pins {is_pinned} and minimums of {min_percent}%: {pieces}")
        trapped += 1
      }
    }
  }

  Console.print("{trapped} of {asked} requests had a wish that no effort met")
  if trapped == 0 and asked == request_count { 0 } else { 1 }
}

fn meets_all(items: [Item], wishes: [Wish]) -> Bool {
  for effort in efforts {
    if divide(frame, items, wishes, Options { effort }).unmet.is_empty() { return true }
  }

  false
}

fn item_for(piece: Rect, is_pinned: Bool, min_percent: Int) -> Item {
  Item {
    x: piece.left + piece.right,
    y: piece.top + piece.bottom,
    area: piece.area(),
    min_width: piece.width() * min_percent / 100,
    min_height: piece.height() * min_percent / 100,
    pins: Edge.all.filter(edge => is_pinned and lies_on(frame, piece, edge)),
  }
}
