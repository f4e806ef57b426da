// Builds requests for revise.

import ../../geometry { Rect }
import ../../request { Entry, Frame, Item, Wish }

pub data Revision {
  frame: Frame,
  entries: List<Entry>,
  wishes: List<Wish> = [],
  // If the request was drawn, these are the rectangles that it was made from.
  answer: List<Rect> = [],
}

pub fn kept(given: Rect, area: Int = 1, min_side: Int = 1) -> Entry {
  Entry { ..loose(0, 0, area, min_side), kind: :kept(given) }
}

pub fn loose(x: Int, y: Int, area: Int, min_side: Int = 1) -> Entry {
  Entry { item: Item { x, y, area, min_width: min_side, min_height: min_side } }
}

// Each item has minimum sides of 100, asks for its rectangle's area, and is kept unless it's among
// the locks.
pub fn entries_for(given: [Rect], locks: [Int] = [], area_unit: Int = 1) -> List<Entry> {
  List.filled_by(given.size, index => {
    entry = kept(given[index], given[index].area() / area_unit, min_side: 100)
    if locks.has(index) { Entry { ..entry, kind: :locked(given[index]) } } else { entry }
  })
}

// A door from one item to each of the others.
pub fn doors_to(a: Size, count: Size) -> List<Wish> {
  List.filled_by(count, b => Wish { a, b, length: 90 }).filter(wish => wish.b != a)
}
