// The two axes, and a rectangle's sides along them. A side has a position, and an extent is the
// distance between two opposite sides.

import ../geometry { Rect }
import ../request { Edge }
import ./units { Steps, to_steps, to_units }

// A wall's axis is the one along which it slides.
pub table Axis | low: Edge | high: Edge | other: Axis {
  x            | :left     | :right     | :y
  y            | :top      | :bottom    | :x
}

pub fn axis_of(edge: Edge) -> Axis {
  if edge is :left | :right { :x } else { :y }
}

// Which way positions run, when going toward this edge.
pub fn sign_of(edge: Edge) -> Int {
  if edge is :left | :top { -1 } else { 1 }
}

// Where one side of a rectangle is.
pub fn position_of(rect: Rect, edge: Edge) -> Steps {
  to_steps([rect.left, rect.top, rect.right, rect.bottom][Int(edge)])
}

pub fn extent_of(rect: Rect, axis: Axis) -> Steps {
  to_steps(if axis is :x { rect.width() } else { rect.height() })
}

// Moves one side of a rectangle to a position, which has to be a whole unit.
pub fn with_position(rect: Rect, edge: Edge, position: Steps) -> Rect {
  var sides = [rect.left, rect.top, rect.right, rect.bottom]
  sides[Int(edge)] = to_units(position)
  Rect { left: sides[0], top: sides[1], right: sides[2], bottom: sides[3] }
}
