// Rectangles in whole units, and the walls that they share. x grows to the right, and y downward.

must only panic explicitly

// The longest side of a frame. Any area inside one then fits in an Int.
pub const max_side = 1_000_000_000

pub type Coordinate = Int where 0 <= it <= max_side

pub data Rect { left: Coordinate, top: Coordinate, right: Coordinate, bottom: Coordinate }

pub fn Rect.width(self) -> Int { @right - @left }
pub fn Rect.height(self) -> Int { @bottom - @top }
pub fn Rect.area(self) -> Int { @width() * @height() }
pub fn Rect.is_empty(self) -> Bool { @right <= @left or @bottom <= @top }

// Whether this covers the unit square whose top left corner is at x, y.
pub fn Rect.covers(self, x: Int, y: Int) -> Bool { @left <= x < @right and @top <= y < @bottom }

// Touching along a side or at a corner isn't overlapping.
pub fn Rect.overlaps(self, other: Rect) -> Bool {
  max(@left, other.left) < min(@right, other.right)
    and max(@top, other.top) < min(@bottom, other.bottom)
}

// A line that runs down or to the right, from x1, y1 to x2, y2.
pub data Segment { x1: Coordinate, y1: Coordinate, x2: Coordinate, y2: Coordinate }

pub fn Segment.length(self) -> Int { @x2 - @x1 + @y2 - @y1 }

// Whether this lies on a line of a grid that starts at 0, 0.
pub fn Segment.is_on_grid(self, grid: Int) -> Bool {
  require grid > 0

  (if @x1 == @x2 { @x1 } else { @y1 }) % grid == 0
}

// Returns the line along which two rectangles touch. Meeting at a corner doesn't count.
pub fn shared_segment(a: Rect, b: Rect) -> Segment? {
  // It's a straight line, and is made of just the points that the two have in common.
  claim if result is some(line) {
    (line.x1 == line.x2 and line.y1 < line.y2) or (line.y1 == line.y2 and line.x1 < line.x2)
  }

  claim if result is some(line) {
    every x: Int {
      every y: Int {
        (line.x1 <= x <= line.x2 and line.y1 <= y <= line.y2) == is_on_both(a, b, x, y)
      }
    }
  }

  // No wall is missed, not even one that's a single unit long.
  claim if result is none and is_solid(a) and is_solid(b) and not a.overlaps(b) {
    every x: Int {
      every y: Int {
        not (is_on_both(a, b, x, y) and (is_on_both(a, b, x + 1, y) or is_on_both(a, b, x, y + 1)))
      }
    }
  }

  x1 = max(a.left, b.left)
  y1 = max(a.top, b.top)
  x2 = min(a.right, b.right)
  y2 = min(a.bottom, b.bottom)
  if (x1 == x2 and y1 < y2) or (y1 == y2 and x1 < x2) { Segment { x1, y1, x2, y2 } } else { none }
}

pub fn shared_length(a: Rect, b: Rect) -> Int {
  if shared_segment(a, b) is some(line) { line.length() } else { 0 }
}

// The wall between two rectangles, which are named by their indexes, the lower one first.
pub data Wall { a: Size, b: Size, segment: Segment }

// Lists the wall of each pair of rectangles that touch, in order of a and then b.
pub fn shared_walls(rects: [Rect]) -> List<Wall> {
  claim lists_walls(rects, result) and are_in_order(result)

  var walls = List<Wall>()
  for a in 0..rects.size {
    for b in a + 1..rects.size {
      if shared_segment(rects[a], rects[b]) is some(segment) { walls.push(Wall { a, b, segment }) }
    }
  }

  walls
}

// Every wall in the list is real, and every real one is in the list.
pub spec fn lists_walls(rects: [Rect], walls: [Wall]) -> Bool {
  (every wall in walls {
    wall.a < wall.b < rects.size and shared_segment(rects[wall.a], rects[wall.b]) == wall.segment
  })
    and every a in 0..rects.size {
      every b in a + 1..rects.size {
        shared_segment(rects[a], rects[b]) is none
          or any wall in walls { wall.a == a and wall.b == b }
      }
    }
}

// The walls are in order of a and then b, so no pair is listed twice.
pub spec fn are_in_order(walls: [Wall]) -> Bool {
  every j in 0..walls.size {
    every i in 0..j {
      walls[i].a < walls[j].a or (walls[i].a == walls[j].a and walls[i].b < walls[j].b)
    }
  }
}

pub spec fn is_solid(rect: Rect) -> Bool { rect.left < rect.right and rect.top < rect.bottom }

// Whether a point is inside or on the outline of both rectangles.
spec fn is_on_both(a: Rect, b: Rect, x: Int, y: Int) -> Bool {
  a.left <= x <= a.right
    and a.top <= y <= a.bottom
    and b.left <= x <= b.right
    and b.top <= y <= b.bottom
}
