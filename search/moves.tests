import random
import ../test/support/model { obeys_kinds, obeys_spec, rect }
import ../request { Entry, Frame, Item, Kind }
import ./grid { round_to_grid }
import ./push { push_apart }
import ./sketch { first_plan }
import ./slide { settle }
import ./units { to_steps }

fn goals_for(count: Size) -> Goals {
  Goals.new(Frame { width: 8, height: 6 }, List.filled(count, Item { x: 0, y: 0, area: 1 }))
}

// Room 1 is the right half. Rooms 0 and 2 are the top and bottom of the left half.
fn three_rooms() -> Plan {
  positions = [0, 0, 8, 6, 4, 2].map(units => to_steps(units))
  Plan.new([[0, 1, 4, 5], [4, 1, 2, 3], [0, 5, 4, 3]], positions)
}

test "a stretch turns a junction" {
  var plan = three_rooms(), rng = random.new(0)
  expect apply(edit plan, goals_for(3), :stretch(0, :right, :top), edit rng)
  expect plan.rects() == [rect(0, 0, 8, 2), rect(4, 2, 8, 6), rect(0, 2, 4, 6)]
}

test "a room can't stretch through the frame, or through a wall that it has to itself" {
  var plan = three_rooms(), rng = random.new(0)
  move: Move =
    each(:stretch(0, :left, :top), :stretch(1, :left, :top), :stretch(0, :right, :bottom))
  expect not apply(edit plan, goals_for(3), move, edit rng)
}

test "a room that relocates into the neighbor that took its space turns their wall" {
  var plan = three_rooms(), rng = random.new(0)
  expect apply(edit plan, goals_for(3), :relocate(0, 2, :right), edit rng)
  expect plan.rects() == [rect(2, 0, 4, 6), rect(4, 0, 8, 6), rect(0, 0, 2, 6)]
}

// Rooms 0 and 1 are above 2 and 3, and the wall between left and right runs from top to bottom.
fn four_rooms() -> Plan {
  positions = [0, 0, 8, 6, 4, 2, 5].map(units => to_steps(units))
  Plan.new([[0, 1, 4, 5], [4, 1, 2, 6], [0, 5, 4, 3], [4, 6, 2, 3]], positions)
}

test "a cross joins two walls, and cuts the one between them into halves that slide apart" {
  var plan = four_rooms(), rng = random.new(0)
  expect apply(edit plan, goals_for(4), :cross(0, 1), edit rng)
  plan.move_wall(plan.wall(2, :right), to_steps(6))
  expect plan.rects() == [rect(0, 0, 4, 2), rect(4, 0, 8, 2), rect(0, 2, 6, 6), rect(6, 2, 8, 6)]

  expect apply(edit plan, goals_for(4), :cross(2, 0), edit rng)
  plan.move_wall(plan.wall(1, :bottom), to_steps(5))
  expect plan.rects() == [rect(0, 0, 6, 2), rect(6, 0, 8, 5), rect(0, 2, 6, 6), rect(6, 5, 8, 6)]
}

test "a cross needs two rooms that face each other, and a room after each" {
  var plan = four_rooms(), rng = random.new(0)
  move: Move = each(:cross(0, 0), :cross(0, 2), :cross(0, 3), :cross(2, 1), :cross(2, 3))
  expect not apply(edit plan, goals_for(4), move, edit rng)
}

test "any moves leave a division with its pins and minimums, and can be undone" (seed: Int) {
  var rng = random.new(seed)
  frame = Frame { width: 14, height: 12 }
  var items = List.filled_by(9, i => Item {
    x: i % 3,
    y: i / 3,
    area: 1 + rng.below(9),
    min_width: rng.below(5),
    min_height: rng.below(5),
  })

  items[0].pins = [:left, :top]
  items[5].pins = [:right]
  goals = Goals.new(frame, items)
  var plan = first_plan(goals), made = 0
  rooms: List<Size> = List.filled_by(9, room => room)
  if not push_apart(edit plan, goals, rooms, edit rng) { return }
  plan.keep()
  for _ in 0..200 {
    before = plan.rects()
    move = random_move(rng.below(9), rng.below(9), edit rng)
    is_made = apply(edit plan, goals, move, edit rng)
    expect is_made or plan.changes.is_empty()
    if is_made and keeps_pins(plan, goals) and push_apart(edit plan, goals, rooms, edit rng) {
      expect obeys_spec(frame, items, plan.rects())
      plan.keep()
      made += 1
    } else {
      plan.undo()
      expect plan.rects() == before
    }
  }

  expect made > 10
}

test "in a revision, any moves and slides keep the locks and the sides" (seed: Int) {
  var rng = random.new(seed), made = 0
  frame = Frame { width: 30, height: 20 }
  var items = List.filled_by(9, i => Item { x: i % 3, y: i / 3, area: 1 + rng.below(4) })
  var plan = first_plan(Goals.new(frame, items)), entries = List<Entry>()
  round_to_grid(edit plan, Goals.new(frame, items))
  for index, given in plan.rects() {
    kinds: List<Kind> = [:locked(given), :kept(given), :kept(given), :loose]
    kind = if index < 2 { :loose } else { kinds[rng.below(4)] }
    entries.push(Entry { item: Item { ..items[index], area: 1 + rng.below(9) }, kind })
  }

  goals = Goals.of_revision(frame, entries)
  for _ in 0..300 {
    if apply(edit plan, goals, random_move(rng.below(9), rng.below(9), edit rng), edit rng) {
      touched =
        plan.changes.filter_map(change => if change is :attached(room, _, _) { room } else { none })
      if push_apart(edit plan, goals, touched, edit rng) {
        plan.keep()
        made += 1
        if made % 4 == 0 { settle(edit plan, goals) }
        expect obeys_spec(frame, items, plan.rects()) and obeys_kinds(frame, entries, plan.rects())
      }
    }

    plan.undo()
  }

  expect made > 0
}

test "a move that carries a kept room past another is seen at once, and one that may fit isn't" {
  given = three_rooms().rects()
  kinds: List<Kind> = [:kept(given[0]), :kept(given[1]), :loose]
  goals = Goals.of_revision(Frame { width: 8, height: 6 }, kinds.map(kind => Entry {
    item: Item { x: 0, y: 0, area: 1 },
    kind,
  }))

  var plan = three_rooms(), rng = random.new(0)
  (move, flouts): (Move, Bool) =
    each((:swap(0, 1), true), (:stretch(0, :right, :top), true), (:swap(0, 2), false))
  expect apply(edit plan, goals, move, edit rng)
  expect flouts_holds(plan, goals) == flouts
}
