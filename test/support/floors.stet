// Makes floors of straight corridors with rows of rooms along them, and judges their layouts.

import random { Rng }
import ../../geometry { Rect, shared_walls }
import ../../request { Frame, Item, Wish }

// A strip that runs the frame's whole length. A corridor has just one width.
pub data Strip { depth: Int, widths: List<Int>, is_corridor: Bool = false }

pub data Floor {
  frame: Frame,
  items: List<Item>,
  wishes: List<Wish>,
  // The rectangle that each item was sketched from.
  answer: List<Rect>,
}

pub fn corridor(length: Int, depth: Int = 200) -> Strip {
  Strip { depth, widths: [length], is_corridor: true }
}

pub fn row(pattern: [Int], times: Size, depth: Int = 500) -> Strip {
  Strip { depth, widths: List.filled_by(pattern.size * times, i => pattern[i % pattern.size]) }
}

// Stacks the strips from the top down, and sketches them exactly. The corridors are the first
// items. Each room wishes for a door onto each corridor that it touches.
pub fn Floor.new(strips: [Strip]) -> Floor {
  var corridors = List<Rect>(), rooms = List<Rect>(), top = 0
  for strip in strips {
    var left = 0
    for width in strip.widths {
      rect = Rect { left, top, right: left + width, bottom: top + strip.depth }
      if strip.is_corridor { corridors.push(rect) } else { rooms.push(rect) }
      left += width
    }

    top += strip.depth
  }

  answer = corridors + rooms
  doors = shared_walls(answer).filter(wall => wall.a < corridors.size <= wall.b)
  Floor {
    frame: Frame { width: strips[0].widths.sum(), height: top },
    items: corridors.map(rect => item_for(rect, 150)) + rooms.map(rect => item_for(rect, 240)),
    wishes: doors.map(wall => Wish { a: wall.a, b: wall.b, length: 90 }),
    answer,
  }
}

// Equal offices, half on each side of one corridor.
pub fn office_floor(count: Size) -> Floor {
  Floor([row([300], count / 2), corridor(150 * count), row([300], count / 2)])
}

fn item_for(rect: Rect, min_side: Int) -> Item {
  Item {
    x: (rect.left + rect.right) / 2,
    y: (rect.top + rect.bottom) / 2,
    area: rect.area(),
    min_width: min_side,
    min_height: min_side,
  }
}

// Swaps x with y, so that the corridors run down.
pub fn Floor.turn(edit self) {
  @frame = Frame { width: @frame.height, height: @frame.width }
  for edit item in @items {
    (item.x, item.y) = (item.y, item.x)
    (item.min_width, item.min_height) = (item.min_height, item.min_width)
  }

  for edit rect in @answer {
    rect = Rect { left: rect.top, top: rect.left, right: rect.bottom, bottom: rect.right }
  }
}

// How many rectangles are more than 2% from the area that they were sketched with.
pub fn Floor.wrong_areas(self, rects: [Rect]) -> Int {
  var count = 0
  for index, rect in rects {
    aim = @answer[index].area()
    if 50 * (rect.area() - aim).abs() > aim { count += 1 }
  }

  count
}

// How far the worst rectangle is from its aim, as a share of it. An item's aim is its share of the
// frame, or what its minimum sides need if that's more.
pub fn Floor.worst_error(self, rects: [Rect]) -> F64 {
  whole = F64(@frame.width * @frame.height)
  var scale = whole / F64(@items.sum(item => item.area)), worst = 0.0
  for _ in 0..100 { scale *= whole / @items.sum(item => aim_of(item, scale)) }
  for index, item in @items {
    worst = max(worst, (F64(rects[index].area()) / aim_of(item, scale) - 1.0).abs())
  }

  worst
}

fn aim_of(item: Item, scale: F64) -> F64 {
  max(scale * F64(item.area), F64(item.min_width * item.min_height))
}

// How many rectangles don't hold the middle of the one that they were sketched from.
pub fn Floor.strays(self, rects: [Rect]) -> Int {
  var count = 0
  for index, home in @answer {
    (x, y) = ((home.left + home.right) / 2, (home.top + home.bottom) / 2)
    if not rects[index].covers(x, y) { count += 1 }
  }

  count
}

// Whether every room is on its side of its corridor, and in its order along its row. That's so if
// every two that touched still have those sides in line.
pub fn Floor.keeps_places(self, rects: [Rect]) -> Bool {
  shared_walls(@answer).all(wall => {
    side = sides_in_line(@answer[wall.a], @answer[wall.b]).find(true) else panic("the two touch")
    sides_in_line(rects[wall.a], rects[wall.b])[side]
  })
}

fn sides_in_line(a: Rect, b: Rect) -> [Bool; 4] {
  [a.left == b.right, a.top == b.bottom, a.right == b.left, a.bottom == b.top]
}

// Whether the sketch might as well have been drawn from these rectangles, at some origin and scale.
// With only a few rooms to a row, two floors can have the same rough sketch.
pub fn Floor.could_be(self, rects: [Rect]) -> Bool {
  narrowest = max(least(rects.map(rect => rect.width())), least(rects.map(rect => rect.height())))
  for scale in 250..4000 {
    // These are in two-thousandths of a unit.
    errors = List.filled_by(rects.size, i => [
      2 * scale * @items[i].x - 1000 * (rects[i].left + rects[i].right),
      2 * scale * @items[i].y - 1000 * (rects[i].top + rects[i].bottom),
    ])

    spread = max(spread_of(errors.map(error => error[0])), spread_of(errors.map(error => error[1])))
    if spread / 2 <= 2000 * (narrowest / 5 + 2) { return true }
  }

  false
}

fn least(values: [Int]) -> Int { values.min() else panic("a floor has items") }

fn spread_of(values: [Int]) -> Int { -least(values.map(value => -value)) - least(values) }

// Each room's door; about half of the doors; the doors and half of the other walls; or nothing.
pub type Wishing = doors | some_doors | more_than_doors | nothing

pub data Recipe {
  max_rooms: Size = 200,
  wishing: Wishing = :doors,
  // No room is narrower than this, and one is no wider. Rows are 240 to 800 deep.
  narrowest: Int,
}

// Draws a floor, and a sketch of it whose points are off by up to a fifth of the narrowest room.
pub fn draw(recipe: Recipe, seed: Int) -> Floor {
  var rng = random.new(seed)
  var floor = Floor(draw_strips(recipe, edit rng))
  floor.wishes = draw_wishes(floor, recipe.wishing, edit rng)
  limit = recipe.narrowest / 5
  (is_exact, is_extreme) = (rng.chance(0.2), rng.chance(0.5))
  for edit item in floor.items {
    if is_exact { break }
    item.x += draw_error(limit, is_extreme, edit rng)
    item.y += draw_error(limit, is_extreme, edit rng)
  }

  floor.shuffle(edit rng)
  if rng.chance(0.5) { floor.turn() }
  floor
}

// The same, with some sides at their minimums, and areas that the sketched floor is off by up to
// this share of.
pub fn draw_rounded(recipe: Recipe, share: F64, seed: Int) -> Floor {
  var rng = random.new(seed)
  loop {
    var floor = draw(recipe, rng.below(Int.max_value()))
    (tight_across, tight_down) = (draw_chance(edit rng), draw_chance(edit rng))
    errors = draw_area_errors(floor.answer, edit rng)
    for index, edit item in floor.items {
      home = floor.answer[index]
      if rng.chance(tight_across) { item.min_width = home.width() }
      if rng.chance(tight_down) { item.min_height = home.height() }
      area = F64(home.area()) * (1.0 + errors[index] * share / (1.0 + share))
      item.area = area.to_int() else panic("an area fits in an Int")
    }

    if floor.worst_error(floor.answer) <= share { return floor }
  }
}

fn draw_chance(edit rng: Rng) -> F64 { [0.0, 0.1, 0.5, 1.0][rng.below(4)] }

// Numbers from -1 to 1 that leave the whole area as it was. Rooms that are alike are rounded alike,
// so a whole row, or one end of the floor, may err the same way.
fn draw_area_errors(answer: [Rect], edit rng: Rng) -> List<F64> {
  (kind, line) = (rng.below(4), answer[rng.below(answer.size)])
  errors = answer.map(rect => match kind {
    0 => 2.0 * rng.float() - 1.0
    1 => if rng.chance(0.5) { 1.0 } else { -1.0 }
    2 => if rect.left < line.right { 1.0 } else { -1.0 }
    else => if rect.top < line.bottom { -1.0 } else { 1.0 }
  })

  var gained = 0.0, lost = 0.0
  for index, error in errors {
    change = error * F64(answer[index].area())
    if change > 0.0 { gained += change } else { lost -= change }
  }

  errors.map(error => error * min(gained, lost) / if error > 0.0 { gained } else { lost })
}

fn draw_error(limit: Int, is_extreme: Bool, edit rng: Rng) -> Int {
  if not is_extreme { return rng.between(-limit, limit) }
  if rng.chance(0.5) { -limit } else { limit }
}

fn draw_strips(recipe: Recipe, edit rng: Rng) -> List<Strip> {
  // Small floors and short rows are the hardest to tell from other layouts, so they're favored.
  rooms = rng.between(2, rng.between(2, recipe.max_rooms))
  wings = rng.between(1, min(max(rooms / 4, 1), if rng.chance(0.8) { 4 } else { 50 }))
  per_row = max(rooms / (2 * wings), 2)
  widest = recipe.narrowest * rng.between(1, 4)
  var first = List.filled_by(per_row, _ => rng.between(recipe.narrowest, widest))
  first[rng.below(per_row)] = recipe.narrowest

  var strips = List<Strip>()
  for _ in 0..wings {
    (has_upper, has_lower) =
      [(true, true), (true, true), (true, false), (false, true)][rng.below(4)]
    if has_upper { strips.push(draw_row(first, strips, edit rng)) }
    strips.push(corridor(first.sum(), rng.between(150, 400)))
    if has_lower { strips.push(draw_row(first, strips, edit rng)) }
  }

  strips
}

// The first row has the given widths. The others have them in any order, and some run together.
fn draw_row(first: [Int], before: [Strip], edit rng: Rng) -> Strip {
  var widths = copy first
  if before.any(strip => not strip.is_corridor) {
    rng.shuffle(edit widths)
    for _ in 0..rng.below(widths.size / 2 + 1) {
      joined = widths.swap_remove(rng.below(widths.size))
      widths[rng.below(widths.size)] += joined
    }
  }

  Strip { depth: rng.between(240, 800), widths }
}

fn draw_wishes(floor: Floor, wishing: Wishing, edit rng: Rng) -> List<Wish> {
  var wishes: List<Wish> = match wishing {
    :doors | :more_than_doors => floor.wishes
    :some_doors => floor.wishes.filter(_ => rng.chance(0.5))
    :nothing => []
  }

  for wall in shared_walls(floor.answer) {
    if wishing != :more_than_doors or rng.chance(0.5) { continue }
    wishes.push(Wish { a: wall.b, b: wall.a, length: wall.segment.length() })
  }

  for edit wish in wishes { wish.weight = rng.between(1, 3) }
  wishes
}

// Numbers the items in any order.
fn Floor.shuffle(edit self, edit rng: Rng) {
  var order = List.filled_by(@items.size, index => index)
  rng.shuffle(edit order)
  @items = order.map(index => @items[index])
  @answer = order.map(index => @answer[index])
  for edit wish in @wishes {
    wish.a = order.find(wish.a) else panic("the order has every item")
    wish.b = order.find(wish.b) else panic("the order has every item")
  }
}
