import random
import ../test/support/planted { Recipe, plant }
import ../request { Frame, Item, Options, Wish }
import ./fit { fit_minimums }
import ./moves { apply, random_move }
import ./push { push_apart }
import ./sketch { first_plan }
import ./slide { Slider }
import ./units { to_steps }

test "the running cost agrees with one that's worked out afresh" (seed: Int) {
  planted = plant(Recipe { count: 10 }, seed)
  goals = Goals.new(planted.frame, planted.items, planted.wishes)
  rooms: List<Size> = List.filled_by(10, room => room)
  var plan = first_plan(goals), rng = random.new(seed)
  var score = Score.new(plan, goals)
  var fresh = Score.new(plan, goals)
  var slider = Slider.new(plan, goals)
  expect fit_minimums(edit plan, goals, edit rng)
  var cost = score.reset(plan, goals, 0.5)
  for _ in 0..50 {
    move = random_move(rng.below(10), rng.below(10), edit rng)
    if apply(edit plan, goals, move, edit rng) and push_apart(edit plan, goals, rooms, edit rng) {
      _ = slider.slide(edit plan, goals, 4 + rng.below(9), 3)
      rise = score.rise(plan, goals).total
      expect (cost + rise - fresh.reset(plan, goals, 0.5)).abs() < 1e-6
      if rng.chance(0.5) {
        cost += rise
        plan.keep()
        score.keep()
      }
    }

    plan.undo()
  }
}

// Two rooms side by side in a frame of 20 by 10.
fn split_at(x: Int) -> Plan {
  Plan.new([[0, 1, 4, 3], [4, 1, 2, 3]], [0, 0, 20, 10, x].map(units => to_steps(units)))
}

test "the cost is the one that Options describes" {
  items = List.filled(2, Item { x: 0, y: 0, area: 1 })
  wishes = [Wish { a: 0, b: 1, length: 10, weight: 2 }, Wish { a: 0, b: 1, length: 11, weight: 6 }]
  options = Options { area_weight: 2.0, sketch_weight: 5.0, shape_weight: 7.0 }
  goals = Goals.new(Frame { width: 20, height: 10 }, items, wishes, options)
  var score = Score.new(split_at(10), goals)

  // The rooms are 5 and 15 by 10. Each is off by half its area, and by a quarter of a usual side.
  expected = 2.0 * (0.25 + 0.25)
    + 5.0 * ((1.25).ln() + (1.25).ln())
    + 7.0 * ((0.5).ln().powi(2) + (1.5).ln().powi(2))
    + 6.0 / 2.0
  expect (score.reset(split_at(5), goals, attraction: 0.0) - expected).abs() < 1e-9
}
