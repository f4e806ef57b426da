// Recognizes a table of equal cells. Its sketch could also pass for a rough one of a floor, with a
// cell of each row drawn out into a corridor.

import ../geometry { Rect }
import ./bands { Bands }
import ./goals { Goals }
import ./judge { is_sound }

// Cells that are longer than this many times their width are slivers, which annealing may avoid.
const longest_cell = 3

// Returns the table's cells, if the sketch is of one that leaves nothing to improve.
pub fn find_table(goals: Goals) -> List<Rect>? {
  if not goals.puts_sketch_before_shape() { return none }
  if goals.rooms.any(room => (room.area / goals.rooms[0].area - 1.0).abs() > 1e-9) { return none }
  rooms: List<Size> = List.filled_by(goals.rooms.size, room => room)
  in_order = rooms.sorted_by(room => (goals.place(room, :y), goals.place(room, :x)))
  rows = in_order.chunks_by(room => goals.place(room, :y)).map(row => copy row)
  columns = rows[0].map(room => goals.place(room, :x))
  if rows.any(row => row.map(room => goals.place(room, :x)) != columns) { return none }
  if not (are_even(columns) and are_even(rows.map(row => goals.place(row[0], :y)))) { return none }

  (width, height) = (goals.extents[0] / columns.size, goals.extents[1] / rows.size)
  if max(width, height) > longest_cell * min(width, height) { return none }
  cells = Bands { along: :x, rooms: rows }.rects(goals)
  if is_sound(goals, cells, :rounding) { cells } else { none }
}

// Whether there are several places, evenly spaced. Each may have been rounded to a whole unit.
fn are_even(places: [F64]) -> Bool {
  steps = List.filled_by(places.size - 1, index => places[index + 1] - places[index]).sorted()
  not steps.is_empty() and steps[0] > 0.0 and steps[steps.size - 1] - steps[0] <= 2.0
}
