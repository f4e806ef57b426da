// What a caller asks for. All lengths are in the same whole units, which the caller chooses.

import ./geometry { Rect }

// The frame's top left corner is at 0, 0.
pub data Frame { width: Int, height: Int }

pub table Edge | opposite: Edge {
  left         | :right
  top          | :bottom
  right        | :left
  bottom       | :top
}

pub data Item {
  // Where the item is in the sketch. Only its position compared with the others matters, so the
  // sketch can have any origin and scale.
  x: Int,
  y: Int,
  // The areas are scaled to fill the frame, so they can have any unit.
  area: Int,
  min_width: Int = 1,
  min_height: Int = 1,
  // The edges of the frame that the item has to touch.
  pins: List<Edge> = [],
}

// A rectangle is never empty, even if its minimum is 0.
pub fn Item.least_width(self) -> Int { max(@min_width, 1) }
pub fn Item.least_height(self) -> Int { max(@min_height, 1) }

// What a revision may do with an item.
pub type Kind =
  // It gets exactly this rectangle.
  | locked(Rect)
  // It had this rectangle. Its walls may slide, but it stays on the same side of each kept or
  // locked item that it was in line with.
  | kept(Rect)
  // It's placed afresh, near its point, which is in the frame's own units.
  | loose

// An item of a revision.
pub data Entry { item: Item, kind: Kind = :loose }

// The rectangle that the caller gave, unless the item is loose.
pub fn Entry.given(self) -> Rect? {
  match @kind {
    :locked(rect) | :kept(rect) => rect
    :loose => none
  }
}

// Asks that the items with indexes a and b share a wall that's at least this long.
pub data Wish { a: Int, b: Int, length: Int, weight: Int = 1 }

// The weights say what else matters, compared with the lightest wish, which counts as 1.
pub data Options {
  // An item costs this much times the square of its relative error in area. At 10, the lightest
  // wish is worth making one item a third too large, or ten items a tenth.
  area_weight: F64 = 10.0,
  // An item costs this much times ln(1 + d), where d is how far it ends up from its place in the
  // sketch, in sides of an average item. That grows slowly, so a wish can pull an item a long way.
  sketch_weight: F64 = 0.1,
  // An item costs this much times the square of ln(width / height), which discourages slivers.
  shape_weight: F64 = 0.03,
  // How many moves to try for each item. The time grows in step with this.
  effort: u32 = 4000,
  // Another seed gives another search, and often another layout.
  seed: Int = 0,
  // Walls are placed at multiples of this, counted from the frame's top left corner.
  grid: Int = 1,
}
