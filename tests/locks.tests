// Walls that run on from a lock that's off the grid. The ticket's cases are tried with eight seeds.
import abut { Entry, Frame, Item, Options, Rect, Wish, revise }
import ../model { rect }

// Each item asks for its rectangle's area, and is kept unless it's among the locks.
fn entries_for(given: [Rect], locks: [Size]) -> List<Entry> {
  List.filled_by(given.size, index => Entry {
    item: Item { x: 0, y: 0, area: given[index].area(), min_width: 100, min_height: 100 },
    kind: if locks.has(index) { :locked(given[index]) } else { :kept(given[index]) },
  })
}

fn on(grid: Int) -> Options { Options { grid, seed: each(0..8) } }

const five_rooms: List<Rect> = [
  rect(702, 0, 1350, 360),
  rect(0, 0, 702, 630),
  rect(0, 630, 702, 900),
  rect(702, 360, 935, 900),
  rect(935, 360, 1350, 900),
]

test "a wall runs on from a lock, if ending it would double a room" {
  expect revise(Frame { width: 1350, height: 900 }, entries_for(five_rooms, [0]), [], on(30)).rects
    == five_rooms[..3] + [rect(702, 360, 930, 900), rect(930, 360, 1350, 900)]
}
