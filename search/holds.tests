import ../test/support/model { rect }
import ../request { Edge, Item, Kind }

const frame = Frame { width: 9, height: 6 }

fn holds_of(kinds: [Kind], x: Int = 0, y: Int = 0) -> List<Hold> {
  holds_for(frame, kinds.map(kind => Entry { item: Item { x, y, area: 1 }, kind }))
}

test "a room is held by those in line with it, across gaps, unless another is between" {
  holds = holds_of([
    :kept(rect(0, 0, 2, 4)),
    :locked(rect(3, 0, 5, 2)),
    :kept(rect(7, 0, 9, 2)),
    :kept(rect(7, 3, 9, 6)),
    :kept(rect(2, 4, 3, 6)),
    :loose,
  ])

  expect holds.map(hold => copy hold.beyond[Int(Edge.right)]) == [[1, 3], [2], [], [], [3], []]
  expect holds.map(hold => copy hold.beyond[Int(Edge.top)]) == [[], [], [], [2], [], []]
}

test "a loose room's point is brought inside the frame" {
  [x, y] = holds_of([:loose], Int.max_value(), Int.min_value())[0].home
  expect (x, y) == (F64(to_steps(9)), 0.0)
}
