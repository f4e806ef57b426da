// Small parts of requests that several files of tests use.
import ../../geometry { Rect }
import ../../request { Frame, Item, Options, Wish }
import ./model { rect }
import ./revisions { doors_to }

// The test runs once for each of eight seeds.
pub fn on(grid: Int) -> Options { Options { grid, seed: each(0..8) } }

pub const square = Frame { width: 90, height: 90 }

pub fn in_a_row(count: Size) -> List<Item> { List.filled_by(count, x => Item { x, y: 0, area: 1 }) }

pub fn sized(min_width: Int, min_height: Int) -> Item {
  Item { x: 0, y: 0, area: 1, min_width, min_height }
}

// The rooms of a flat, in order.
pub const living = 0
pub const kitchen = 1
pub const hall = 2
pub const bedroom = 3
pub const stair = 4
pub const study = 5

pub const flat_frame = Frame { width: 1200, height: 900 }
pub const flat_doors: List<Wish> = doors_to(hall, 6)

pub fn flat(kitchen_wall: Int = 700) -> List<Rect> {
  [
    rect(0, 0, kitchen_wall, 400),
    rect(kitchen_wall, 0, 1200, 400),
    rect(0, 400, 1200, 500),
    rect(0, 500, 500, 900),
    rect(500, 500, 700, 900),
    rect(700, 500, 1200, 900),
  ]
}
