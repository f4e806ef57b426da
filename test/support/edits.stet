// Draws edits of a planted layout that are known to have an answer.

import random { Rng }
import ../../geometry { Rect, shared_length }
import ../../request { Edge, Entry, Frame, Options }
import ../../rules { is_division, is_revision }
import ./planted { Planted, Recipe, plant }
import ./revisions { Revision }

pub table Change | has_perfect_answer: Bool {
  // Three items ask for from half to twice their areas.
  areas          | false
  // One item is loose, and its neighbors along one side had its space.
  added          | true
  // One item is left out, whose neighbors along one side could take its space.
  dropped        | false
  // Every item is loose, but for one to three locks.
  first_draft    | true
  // A third of the items are loose.
  loosened       | true
  // Each kept rectangle is drawn up to a tenth too small on every side.
  by_hand        | true
}

// The answer follows the rules, and a perfect one also meets every wish with true areas. All but a
// first draft have from none to three locks. The recipe needs at least five items.
pub fn draw_edit(recipe: Recipe, change: Change, seed: Int) -> Revision {
  var rng = random.new(seed)
  loop {
    planted = plant(recipe, rng.below(Int.max_value()))
    drawn = try_edit(planted, change, edit rng) else continue
    items = drawn.entries.map(entry => entry.item)
    if is_division(drawn.frame, items, drawn.answer) and is_revision(drawn.entries, drawn.answer) {
      return drawn
    }
  }
}

// An edit in a small frame, with a grid that the frame and the locks are mostly off. It may have no
// answer on that grid.
pub fn draw_off_grid(seed: Int) -> (Revision, Options) {
  var rng = random.new(seed)
  recipe = Recipe {
    count: rng.between(5, 14),
    frame: Frame { width: rng.between(60, 400), height: rng.between(60, 400) },
    min_percent: rng.between(0, 70),
  }

  // A shape_weight above the default keeps a revision from stopping early.
  shape_weight = if rng.chance(0.3) { 0.03 } else { 0.1 }
  options = Options { grid: rng.between(2, 20), effort: 200, shape_weight, seed }
  (draw_edit(recipe, Change.all[rng.below(Change.all.size)], seed), options)
}

// The result's answer may not follow the rules, as when a lock would have had to move.
fn try_edit(planted: Planted, change: Change, edit rng: Rng) -> Revision? {
  count = planted.items.size
  var given = copy planted.answer, answer = copy planted.answer, wishes = copy planted.wishes
  var entries = planted.items.map(item => Entry { item })
  var order = List.filled_by(count, index => index)
  rng.shuffle(edit order)
  locks = order.last_items(rng.between(Int(change is :first_draft), 3))
  loose = match change {
    :areas | :dropped | :by_hand => order[..0]
    :added => order[..1]
    :first_draft => order[..]
    :loosened => order[..count / 3]
  }

  match change {
    :areas => {
      for index in order[..3] {
        entries[index].item.area = entries[index].item.area * rng.between(50, 200) / 100
      }
    }
    :added => given = try closed_over(answer, order[0], edit rng)
    :dropped => answer = try closed_over(given, order[0], edit rng)
    :by_hand => given = given.map(rect => shrunk(rect, edit rng))
    :first_draft | :loosened => {}
  }

  for index, edit entry in entries {
    if not loose.has(index) { entry.kind = :kept(given[index]) }
    if locks.has(index) {
      entry.kind = :locked(if change is :by_hand { answer[index] } else { given[index] })
    }
  }

  if change is :dropped {
    _ = entries.remove(order[0])
    _ = answer.remove(order[0])
    wishes.retain(wish => wish.a != order[0] and wish.b != order[0])
    for edit wish in wishes {
      (wish.a, wish.b) = (wish.a - Int(wish.a > order[0]), wish.b - Int(wish.b > order[0]))
    }
  }

  Revision { frame: planted.frame, entries, wishes, answer }
}

// Extends the neighbors along one side of a piece across it, if they'd just cover it.
fn closed_over(pieces: [Rect], index: Size, edit rng: Rng) -> List<Rect>? {
  (gone, side) = (pieces[index], Edge.all[rng.below(Edge.all.size)])
  var closed = copy pieces
  for edit piece in closed {
    if shared_length(piece, gone) == 0 { continue }
    match side {
      :left => if piece.right == gone.left { piece.right = gone.right }
      :top => if piece.bottom == gone.top { piece.bottom = gone.bottom }
      :right => if piece.left == gone.right { piece.left = gone.left }
      :bottom => if piece.top == gone.bottom { piece.top = gone.top }
    }
  }

  gained = closed.sum(piece => piece.area()) - pieces.sum(piece => piece.area())
  if gained == gone.area() { closed } else { none }
}

fn shrunk(rect: Rect, edit rng: Rng) -> Rect {
  (across, down) = (rect.width() / 10, rect.height() / 10)
  Rect {
    left: rect.left + rng.between(0, across),
    top: rect.top + rng.between(0, down),
    right: rect.right - rng.between(0, across),
    bottom: rect.bottom - rng.between(0, down),
  }
}
