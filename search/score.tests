import random
import ../bench/planted { Recipe, plant }
import ./fit { fit_minimums }
import ./moves { apply, random_move }
import ./push { push_apart }
import ./sketch { first_plan }
import ./slide { Slider }

test "the running cost agrees with one that's worked out afresh" (seed: Int) {
  planted = plant(Recipe { count: 10 }, seed)
  goals = Goals.new(planted.frame, planted.items, planted.wishes)
  rooms: List<Size> = List.filled_by(10, room => room)
  var plan = first_plan(goals), rng = random.new(seed)
  var score = Score.new(plan, goals)
  var fresh = Score.new(plan, goals)
  var slider = Slider.new(plan, goals)
  expect fit_minimums(edit plan, goals, edit rng)
  var cost = score.reset(plan, goals, 0.5)
  for _ in 0..50 {
    move = random_move(rng.below(10), rng.below(10), edit rng)
    if apply(edit plan, goals, move, edit rng) and push_apart(edit plan, goals, rooms, edit rng) {
      _ = slider.slide(edit plan, goals, 4 + rng.below(9), 3)
      rise = score.rise(plan, goals).total
      expect (cost + rise - fresh.reset(plan, goals, 0.5)).abs() < 1e-6
      if rng.chance(0.5) {
        cost += rise
        plan.keep()
        score.keep()
      }
    }

    plan.undo()
  }
}
