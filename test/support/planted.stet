// Makes requests that are known to have a perfect answer, by cutting up a frame at random and then
// describing the pieces.

import random { Rng }
import ../../geometry { Rect, shared_walls }
import ../../request { Edge, Frame, Item, Wish }

pub data Recipe {
  count: Size,
  frame: Frame = Frame { width: 12_000, height: 8000 },
  // Each minimum side, as a percentage of the piece's own.
  min_percent: Int = 30,
  // How far the sketch may stray, as a percentage of a typical piece's side.
  stray_percent: Int = 50,
  // How many of the sides that lie on the frame are pinned there.
  pin_percent: Int = 20,
}

pub data Planted { frame: Frame, items: List<Item>, wishes: List<Wish>, answer: List<Rect> }

// The frame has to be large enough for every piece that's cut to be 4 units across.
pub fn plant(recipe: Recipe, seed: Int) -> Planted {
  var rng = random.new(seed), items = List<Item>(), wishes = List<Wish>()
  frame = recipe.frame
  answer = cut_up(frame, recipe.count, edit rng)
  typical_side = (frame.width * frame.height / recipe.count).isqrt()
  stray = typical_side * recipe.stray_percent / 100
  for piece in answer {
    var pins = List<Edge>()
    for edge in Edge.all {
      if lies_on(frame, piece, edge) and rng.below(100) < recipe.pin_percent { pins.push(edge) }
    }

    items.push(Item {
      x: (piece.left + piece.right) / 2 + rng.below(2 * stray + 1) - stray,
      y: (piece.top + piece.bottom) / 2 + rng.below(2 * stray + 1) - stray,
      area: piece.area(),
      min_width: piece.width() * recipe.min_percent / 100,
      min_height: piece.height() * recipe.min_percent / 100,
      pins,
    })
  }

  length = max(typical_side / 4, 1)
  for wall in shared_walls(answer) {
    if wall.segment.length() < length { continue }
    wishes.push(Wish { a: wall.a, b: wall.b, length, weight: 1 + rng.below(3) })
  }

  Planted { frame, items, wishes, answer }
}

// How far a rectangle's area is from the answer's on average, as a share of the answer's.
pub fn mean_area_error(rects: [Rect], answer: [Rect]) -> F64 {
  var total = 0.0
  for index, rect in rects {
    total += (F64(rect.area()) / F64(answer[index].area()) - 1.0).abs()
  }

  total / F64(rects.size)
}

pub fn lies_on(frame: Frame, piece: Rect, edge: Edge) -> Bool {
  match edge {
    :left => piece.left == 0
    :top => piece.top == 0
    :right => piece.right == frame.width
    :bottom => piece.bottom == frame.height
  }
}

fn cut_up(frame: Frame, count: Size, edit rng: Rng) -> List<Rect> {
  var pieces: List<Rect> = [Rect { left: 0, top: 0, right: frame.width, bottom: frame.height }]
  while pieces.size < count {
    index = rng.weighted(pieces.map(each => F64(each.area()).powi(2))) else panic("there's a piece")
    piece = pieces.swap_remove(index)
    Rect { left, top, right, bottom } = piece
    (width, height) = (piece.width(), piece.height())
    if pieces.size + 5 <= count and min(width, height) >= 4 and rng.chance(0.2) {
      (x1, x2) = (left + width / 3, right - width / 3)
      (y1, y2) = (top + height / 3, bottom - height / 3)
      pieces.extend([
        Rect { left, top, right: x2, bottom: y1 },
        Rect { left: x2, top, right, bottom: y2 },
        Rect { left: x1, top: y2, right, bottom },
        Rect { left, top: y1, right: x1, bottom },
        Rect { left: x1, top: y1, right: x2, bottom: y2 },
      ])
    } else if width > height {
      x = left + width * (30 + rng.below(41)) / 100
      pieces.extend([Rect { ..piece, right: x }, Rect { ..piece, left: x }])
    } else {
      y = top + height * (30 + rng.below(41)) / 100
      pieces.extend([Rect { ..piece, bottom: y }, Rect { ..piece, top: y }])
    }
  }

  pieces
}
