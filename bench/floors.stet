// Makes floors of straight corridors with rows of rooms along them, and judges their layouts.

import ../geometry { Rect, shared_walls }
import ../request { Frame, Item, Wish }

// A strip that runs the frame's whole length. A corridor has just one width.
pub data Strip { depth: Int, widths: List<Int>, is_corridor: Bool = false }

pub data Floor {
  frame: Frame,
  items: List<Item>,
  wishes: List<Wish>,
  // The rectangle that each item was sketched from.
  answer: List<Rect>,
}

pub fn corridor(length: Int, depth: Int = 200) -> Strip {
  Strip { depth, widths: [length], is_corridor: true }
}

pub fn row(pattern: [Int], times: Size, depth: Int = 500) -> Strip {
  Strip { depth, widths: List.filled_by(pattern.size * times, i => pattern[i % pattern.size]) }
}

// Stacks the strips from the top down, and sketches them exactly. The corridors are the first
// items. Each room wishes for a door onto each corridor that it touches.
pub fn Floor.new(strips: [Strip]) -> Floor {
  var corridors = List<Rect>(), rooms = List<Rect>(), top = 0
  for strip in strips {
    var left = 0
    for width in strip.widths {
      rect = Rect { left, top, right: left + width, bottom: top + strip.depth }
      if strip.is_corridor { corridors.push(rect) } else { rooms.push(rect) }
      left += width
    }

    top += strip.depth
  }

  answer = corridors + rooms
  doors = shared_walls(answer).filter(wall => wall.a < corridors.size <= wall.b)
  Floor {
    frame: Frame { width: strips[0].widths.sum(), height: top },
    items: corridors.map(rect => item_for(rect, 150)) + rooms.map(rect => item_for(rect, 240)),
    wishes: doors.map(wall => Wish { a: wall.a, b: wall.b, length: 90 }),
    answer,
  }
}

fn item_for(rect: Rect, min_side: Int) -> Item {
  Item {
    x: (rect.left + rect.right) / 2,
    y: (rect.top + rect.bottom) / 2,
    area: rect.area(),
    min_width: min_side,
    min_height: min_side,
  }
}

// Swaps x with y, so that the corridors run down.
pub fn Floor.turn(edit self) {
  @frame = Frame { width: @frame.height, height: @frame.width }
  for edit item in @items {
    (item.x, item.y) = (item.y, item.x)
    (item.min_width, item.min_height) = (item.min_height, item.min_width)
  }

  for edit rect in @answer {
    rect = Rect { left: rect.top, top: rect.left, right: rect.bottom, bottom: rect.right }
  }
}

// How many rectangles are more than 2% from the area that they were sketched with.
pub fn Floor.wrong_areas(self, rects: [Rect]) -> Int {
  var count = 0
  for index, rect in rects {
    aim = @answer[index].area()
    if 50 * (rect.area() - aim).abs() > aim { count += 1 }
  }

  count
}

// How many rectangles don't hold the middle of the one that they were sketched from.
pub fn Floor.strays(self, rects: [Rect]) -> Int {
  var count = 0
  for index, home in @answer {
    (x, y) = ((home.left + home.right) / 2, (home.top + home.bottom) / 2)
    if not rects[index].covers(x, y) { count += 1 }
  }

  count
}
