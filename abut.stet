// Divides a frame into rectangles from a rough sketch of positions, so that the items that should
// be neighbors share a wall, and each comes close to the area that it asks for.

pub module

import ./geometry

pub type Coordinate = geometry.Coordinate

pub type Rect = geometry.Rect
pub type Segment = geometry.Segment
pub type Wall = geometry.Wall
