// A request that has been checked, in the form that the search uses.

import ../geometry { Rect }
import ../request { Edge, Entry, Frame, Item, Options, Wish }
import ./axes { Axis, position_of }
import ./holds { Hold, holds_for }
import ./strays { End, Strays }
import ./units { Steps, Units, to_square_steps, to_steps, to_units }

// A length that was asked for, and the same in whole cells of the grid.
pub data Length { exact: Steps = 0, on_grid: Steps = 0 }

pub fn Length.new(asked: Units, grid: Steps) -> Length {
  Length { exact: to_steps(asked), on_grid: to_steps(asked).round_up(grid) }
}

pub fn Length.units(self) -> Units { to_units(@exact) }

pub data Room {
  // Its aim.
  area: F64,
  least: [Length; 2],
  pins: List<Edge>,
  // Its point, at whatever scale the sketch has.
  sketched: [Int; 2],
  // The indexes of the links that name this room.
  links: List<Size> = [],
}

// A wish that's short enough to fit in the frame. The lightest is worth 1.
pub data Link { a: Size, b: Size, length: Length, worth: F64 }

// The room that this link joins to one of its two.
pub fn Link.other(self, room: Size) -> Size {
  if @a == room { @b } else { @a }
}

// The three weights of the caller's options.
pub data Weights { area: F64, sketch: F64, shape: F64 }

pub data Goals {
  extents: [Steps; 2],
  rooms: List<Room>,
  links: List<Link>,
  weights: Weights,
  effort: u32,
  seed: Int,
  grid: Steps,
  // Whether the frame's sides and the locks' all lie on grid lines.
  is_all_on_grid: Bool,
  // One for each room in a revision, and otherwise none. Nothing holds a room that has none.
  holds: List<Hold> = [],
  strays: Strays = Strays {},
}

pub fn Goals.new(
  frame: Frame,
  items: [Item],
  wishes: [Wish] = [],
  options: Options = Options {},
) -> Goals {
  // A grid that's any coarser has no lines inside the frame either, and might not fit in an Int.
  grid = to_steps(min(options.grid, max(frame.width, frame.height)))
  areas = target_areas(frame, items)
  var rooms = List.filled_by(items.size, index => {
    item = items[index]
    (width, height) = least_sides(frame, item)
    Room {
      area: to_square_steps(areas[index]),
      least: [Length(width, grid), Length(height, grid)],
      pins: Edge.all.filter(edge => item.pins.has(edge)),
      sketched: [item.x, item.y],
    }
  })

  links = links_for(frame, wishes, grid)
  for index, link in links {
    rooms[link.a].links.push(index)
    rooms[link.b].links.push(index)
  }

  extents = [to_steps(frame.width), to_steps(frame.height)]
  is_all_on_grid = extents.all(extent => extent % grid == 0)
  Options { area_weight, sketch_weight, shape_weight, effort, seed, .. } = options
  weights = Weights { area: area_weight, sketch: sketch_weight, shape: shape_weight }
  Goals { extents, rooms, links, weights, effort, seed, grid, is_all_on_grid }
}

pub fn Goals.of_revision(
  frame: Frame,
  entries: [Entry],
  wishes: [Wish] = [],
  options: Options = Options {},
) -> Goals {
  holds = holds_for(frame, entries)
  var items = entries.map(entry => entry.item)
  for index, edit item in items {
    [x, y] = holds[index].home
    item.x = to_units(x.to_int() else panic("a home is in the frame"))
    item.y = to_units(y.to_int() else panic("a home is in the frame"))

    // It asks for no share of the area, so it's aimed at just what its sides need.
    if entries[index].kind is :locked(rect) {
      (item.area, item.min_width, item.min_height) = (0, rect.width(), rect.height())
    }
  }

  goals = Goals.new(frame, items, wishes, options)
  strays = Strays.new(holds, goals.extents, goals.grid)
  is_all_on_grid = goals.is_all_on_grid and strays.is_empty()
  Goals { ..goals, is_all_on_grid, holds, strays }
}

// The same goals, for a grid of 1.
pub fn Goals.without_grid(self) -> Goals {
  var goals = Goals { ..self, grid: to_steps(1), is_all_on_grid: true, strays: Strays {} }
  for edit room in goals.rooms {
    for edit least in room.least { least.on_grid = least.exact }
  }

  for edit link in goals.links { link.length.on_grid = link.length.exact }
  goals
}

// The same goals, but that a plan has to have these ends.
pub fn Goals.with_ends(self, ends: [End]) -> Goals {
  var goals = copy self
  goals.strays.require_ends(ends)
  goals
}

fn links_for(frame: Frame, wishes: [Wish], grid: Steps) -> List<Link> {
  possible = wishes.filter(wish => wish.length <= max(frame.width, frame.height))
  lightest = possible.min_by(wish => wish.weight) else return []
  possible.map(wish => Link {
    a: wish.a,
    b: wish.b,
    length: Length(wish.length, grid),
    worth: F64(wish.weight) / F64(lightest.weight),
  })
}

pub fn Goals.frame(self) -> Frame {
  Frame { width: @extent_in_units(:x), height: @extent_in_units(:y) }
}

pub fn Goals.extent_in_units(self, axis: Axis) -> Units { to_units(@extents[Int(axis)]) }

// A grid of 1 doesn't count, since every answer is in whole units.
pub fn Goals.has_grid(self) -> Bool { @grid > to_steps(1) }

// Whether rooms that are where they were sketched should stay there, even if other places would
// give them squarer shapes. They should, unless shape weighs more than by default, or the sketch
// less.
pub fn Goals.puts_sketch_before_shape(self) -> Bool {
  usual = Options {}
  @weights.shape <= usual.shape_weight and @weights.sketch >= usual.sketch_weight
}

pub fn Goals.least(self, room: Size, axis: Axis) -> Steps { @least_length(room, axis).exact }

pub fn Goals.least_length(self, room: Size, axis: Axis) -> Length { @rooms[room].least[Int(axis)] }

pub fn Goals.is_pinned(self, room: Size, edge: Edge) -> Bool { @rooms[room].pins.has(edge) }

pub fn Goals.is_revision(self) -> Bool { not @holds.is_empty() }

pub fn Goals.is_locked(self, room: Size) -> Bool { room < @holds.size and @holds[room].is_locked }

// Where one side of a room has to be, if the room is locked.
pub fn Goals.locked_side(self, room: Size, edge: Edge) -> Steps? {
  if @is_locked(room) { position_of(try @holds[room].given, edge) } else { none }
}

// The rooms that have to stay wholly past one of this room's edges.
pub fn Goals.beyond(self, room: Size, edge: Edge) -> [Size] {
  if room < @holds.size { @holds[room].beyond[Int(edge)] } else { [] }
}

// Whether a room would keep its minimum sides with this rectangle, and its sides with the others.
pub fn Goals.allows(self, room: Size, rect: Rect, others: [Rect]) -> Bool {
  Axis.all.all(axis => {
    (low, high) = (position_of(rect, axis.low), position_of(rect, axis.high))
    high - low >= @least(room, axis)
      and @beyond(room, axis.low).all(other => position_of(others[other], axis.high) <= low)
      and @beyond(room, axis.high).all(other => position_of(others[other], axis.low) >= high)
  })
}

pub fn Goals.area_of(self, rooms: [Size]) -> F64 { rooms.sum(room => @rooms[room].area) }

// Where a room is in the sketch. It's measured from the first room, so that a distant origin
// doesn't cost any precision.
pub fn Goals.place(self, room: Size, axis: Axis) -> F64 {
  F64(i128(@rooms[room].sketched[Int(axis)]) - @rooms[0].sketched[Int(axis)])
}

// Scales the areas to fill the frame. An item whose minimum sides need more than its share gets
// what they need, and the others share the rest. These areas are in square units.
fn target_areas(frame: Frame, items: [Item]) -> List<F64> {
  var free = frame.width * frame.height, asked = items.sum(item => i128(item.area))
  for item in items.sorted_by(item => F64(item.area) / F64(least_area(frame, item))) {
    if F64(item.area) * F64(free) >= F64(least_area(frame, item)) * F64(asked) { break }
    free -= least_area(frame, item)
    asked -= item.area
  }

  scale = if asked == 0 { 0.0 } else { F64(free) / F64(asked) }
  items.map(item => max(F64(item.area) * scale, F64(least_area(frame, item))))
}

fn least_area(frame: Frame, item: Item) -> Int {
  (width, height) = least_sides(frame, item)
  width * height
}

// An item that's pinned to opposite edges has to span the frame.
fn least_sides(frame: Frame, item: Item) -> (Units, Units) {
  is_full_width = item.pins.has(:left) and item.pins.has(:right)
  is_full_height = item.pins.has(:top) and item.pins.has(:bottom)
  (
    if is_full_width { frame.width } else { item.least_width() },
    if is_full_height { frame.height } else { item.least_height() },
  )
}
