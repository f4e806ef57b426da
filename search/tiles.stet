// Fills the gaps among some rectangles, and finds the walls of the division that this makes.

import graph { UnionFind }
import random { Rng }
import ../geometry { Rect, shared_walls }
import ../request { Edge, Frame }
import ./axes { position_of, with_position }
import ./plan { Plan, frame_wall }

// Grows each rectangle that isn't locked until its sides meet the frame or another rectangle. None
// can pass one that it was in line with, so they keep their sides.
pub fn spread_out(frame: Frame, edit rects: List<Rect>, is_locked: [Bool], edit rng: Rng) {
  whole = Rect { left: 0, top: 0, right: frame.width, bottom: frame.height }
  var edges = copy Edge.all[..]
  rng.shuffle(edit edges)
  for edge in edges {
    for index in 0..rects.size {
      if not is_locked[index] { rects[index] = grown(rects[index], edge, whole, rects) }
    }
  }
}

// Cuts what these rectangles leave of the frame into rectangles, in one of the many ways. They have
// to be inside the frame, and can't be empty or overlap.
pub fn gaps_among(frame: Frame, rects: [Rect], edit rng: Rng) -> List<Rect> {
  // The frame is filled from the top down, in columns that no rectangle ends within.
  var lines = rects.map(rect => Int(rect.left)) + rects.map(rect => Int(rect.right))
  var gaps = List<Rect>()
  lines.extend([0, frame.width])
  lines.sort()
  lines.dedup()
  var depths = List.filled(lines.size - 1, 0)
  while depths.find_min_by(depth => depth) is some(first) and depths[first] < frame.height {
    (left, top) = (lines[first], depths[first])
    var tile = Rect { left, top, right: lines[first + 1], bottom: top + 1 }
    if rects.first_where(rect => rect.overlaps(tile)) is some(given) {
      tile = given
    } else {
      level = depths[first..].find_where(depth => depth != top) else depths.size - first
      bounds = Rect { left, top, right: lines[first + level], bottom: frame.height }
      for edge in if rng.chance(0.5) {
        [Edge.right, Edge.bottom]
      } else {
        [Edge.bottom, Edge.right]
      } {
        tile = grown(tile, edge, bounds, rects)
      }

      gaps.push(tile)
    }

    for column in first..lines.partition_point(line => line < tile.right) {
      depths[column] = tile.bottom
    }
  }

  gaps
}

// Moves one side of a tile outward, as far as the bounds and the other rectangles let it.
fn grown(tile: Rect, edge: Edge, bounds: Rect, rects: [Rect]) -> Rect {
  var larger = with_position(tile, edge, position_of(bounds, edge))
  for rect in rects {
    if rect != tile and rect.overlaps(larger) {
      larger = with_position(larger, edge, position_of(rect, edge.opposite))
    }
  }

  larger
}

// The plan whose rooms are these tiles, which have to cover the frame exactly. Where four meet at a
// corner, one wall has to run through and cut the other, and chance decides which.
pub fn plan_of(frame: Frame, tiles: [Rect], edit rng: Rng) -> Plan {
  whole = Rect { left: 0, top: 0, right: frame.width, bottom: frame.height }
  var joins = UnionFind.new()
  for index, tile in tiles {
    for edge in Edge.all {
      if position_of(tile, edge) == position_of(whole, edge) {
        _ = joins.union(frame_wall(edge), side_number(index, edge))
      }
    }
  }

  for wall in shared_walls(tiles) {
    edge = Edge.all.first_where(
      each => position_of(tiles[wall.a], each) == position_of(tiles[wall.b], each.opposite)
    ) else panic("the two tiles touch")
    _ = joins.union(side_number(wall.a, edge), side_number(wall.b, edge.opposite))
  }

  // A whole grid is likeliest to slide well if its walls all run through the same way.
  share_across = rng.choice([0.0, 0.5, 1.0]) else panic("there's a choice")
  corners = Map.of_pairs(
    List.filled_by(tiles.size, index => ((tiles[index].left, tiles[index].top), index))
  )
  for index, tile in tiles {
    diagonal = corners.get((tile.right, tile.bottom)) else continue
    edge: Edge = if rng.chance(share_across) { :bottom } else { :right }
    _ = joins.union(side_number(index, edge), side_number(diagonal, edge.opposite))
  }

  var positions = Edge.all.map(edge => position_of(whole, edge))
  for tile in tiles {
    positions.append(Edge.all.map(edge => position_of(tile, edge)))
  }

  var sides = List<[Size; 4]>.filled(tiles.size, [0; 4])
  for index, edit walls in sides {
    for edge in Edge.all { walls[Int(edge)] = joins.find(side_number(index, edge)) }
  }

  Plan.compact(sides, positions)
}

// Each side of each tile has a number, after the frame's four.
fn side_number(tile: Size, edge: Edge) -> Size { Edge.all.size * (tile + 1) + Int(edge) }
