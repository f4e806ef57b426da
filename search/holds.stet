// What holds each room in a revision: its lock, its sides and its place.

import ../geometry { Rect }
import ../request { Entry, Frame }
import ./axes { Axis, position_of }
import ./units { to_steps }

pub data Hold {
  // The rectangle that it starts from, if it's kept or locked.
  given: Rect?,
  is_locked: Bool,
  // For each of its edges, the rooms that have to stay wholly past it. One that's behind another of
  // them is left out, since it's held by that one.
  beyond: [List<Size>; 4] = [[], [], [], []],
  // Where its middle is drawn to, and by what share of sketch_weight.
  home: [F64; 2],
  pull: F64 = 1.0,
}

// Whether this rectangle, or its outline, has the room's home in it.
pub fn Hold.is_at_home(self, rect: Rect) -> Bool {
  Axis.all.all(
    axis => F64(position_of(rect, axis.low))
      <= @home[Int(axis)]
      <= F64(position_of(rect, axis.high))
  )
}

pub fn holds_for(frame: Frame, entries: [Entry]) -> List<Hold> {
  var holds = entries.map(entry => Hold {
    given: if entry.given() is some(rect) and not rect.is_empty() { rect } else { none },
    is_locked: entry.kind is :locked(_),
    home: home_of(frame, entry),
  })

  // A kept room with few sides could wander, so it's drawn to where it was. But a whole row has to
  // slide to let one loose room in, so the kept ones together pull no harder than the loose ones.
  loose = holds.count(hold => hold.given is none)
  kept = holds.count(hold => hold.given is not none and not hold.is_locked)
  for edit hold in holds {
    if hold.given is not none {
      hold.pull = F64(max(loose, 1)) / F64(max(kept, max(loose, 1)))
    }
  }

  for axis in Axis.all { add_sides(edit holds, axis) }
  holds
}

fn home_of(frame: Frame, entry: Entry) -> [F64; 2] {
  [x, y] = if entry.given() is some(rect) {
    [to_steps(rect.left + rect.right) / 2, to_steps(rect.top + rect.bottom) / 2]
  } else {
    [to_steps(entry.item.x.clamp(0, frame.width)), to_steps(entry.item.y.clamp(0, frame.height))]
  }

  [F64(x), F64(y)]
}

fn add_sides(edit holds: List<Hold>, axis: Axis) {
  var placed = List<(Size, Rect)>()
  for room, hold in holds {
    if hold.given is some(rect) { placed.push((room, rect)) }
  }

  placed.sort_by(((_, rect)) => position_of(rect, axis.low))
  for at, (room, rect) in placed {
    var nearest = List<Rect>()
    for (other, far) in placed[at + 1..] {
      if not are_in_line(rect, far, axis) or nearest.any(near => are_in_line(near, far, axis)) {
        continue
      }

      nearest.push(far)
      holds[room].beyond[Int(axis.high)].push(other)
      holds[other].beyond[Int(axis.low)].push(room)
    }
  }
}

// Whether some line along this axis runs through the inside of both.
fn are_in_line(a: Rect, b: Rect, axis: Axis) -> Bool {
  (low, high) = (axis.other.low, axis.other.high)
  position_of(a, low) < position_of(b, high) and position_of(b, low) < position_of(a, high)
}
