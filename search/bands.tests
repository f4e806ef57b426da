import random
import ../test/support/model { obeys_spec }
import ../request { Frame, Item }

test "bands divide the frame, as does their plan, and a change keeps every room" (seed: Int) {
  var rng = random.new(seed), rooms: List<List<Size>> = [[0]]
  items = List.filled_by(9, _ => Item { x: rng.below(9), y: rng.below(9), area: 2 + rng.below(3) })
  for room in 1..9 {
    if rng.chance(0.4) { rooms.push([room]) } else { rooms[rng.below(rooms.size)].push(room) }
  }

  frame = Frame { width: 23, height: 31 }
  goals = Goals.new(frame, items)
  bands = Bands { along: Axis.all[rng.below(2)], rooms }
  for change in bands.changes_for(goals, rng.below(9)) + [bands] {
    expect change.rooms.flat_map(band => band).sorted() == [0, 1, 2, 3, 4, 5, 6, 7, 8]
    expect obeys_spec(frame, items, change.rects(goals))
    expect change.plan(goals).rects() == change.rects(goals)
  }
}
