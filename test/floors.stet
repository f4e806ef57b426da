// Checks that floors of corridors come back as they were sketched, on more of them than the other
// tests have time for. An argument sets how many of each kind are drawn. README.md gives what 1000
// prints.

import abut { Layout, divide }
import ./support/floors { Recipe, Wishing, draw, draw_rounded }

// How many floors in a thousand may come back wrong. From a width of 490, points can lie past their
// corridor's, and the reading is a guess unless the doors say which room goes with which corridor.
table allowed_per_thousand(narrowest: Int, wishing: Wishing) -> Int {
  300 | _                          => 0
  _   | :doors or :more_than_doors => 5
  600 | _                          => 10
  _   | _                          => 100
}

fn main() -> u8 {
  count = Env.args().first()?.to_int() else 100
  var is_good = true
  for narrowest in [300, 600, 900] {
    for wishing in Wishing.all {
      var wrong = 0, ambiguous = 0, short_of_wishes = 0
      for seed in 0..count {
        floor = draw(Recipe { wishing, narrowest }, seed)
        layout = divide(floor.frame, floor.items, floor.wishes)
        if not layout.unmet.is_empty() { short_of_wishes += 1 }
        if not layout.unmet.is_empty() or floor.wrong_areas(layout.rects) > 0 {
          wrong += 1
        } else if floor.strays(layout.rects) > 0 {
          if floor.could_be(layout.rects) { ambiguous += 1 } else { wrong += 1 }
        }
      }

      Console.print("{narrowest} wide, {wishing.name}: {wrong} wrong, {ambiguous} ambiguous")
      if short_of_wishes > 0 { Console.print("  {short_of_wishes} lost a wish") }
      if 1000 * wrong > count * allowed_per_thousand(narrowest, wishing) { is_good = false }
    }
  }

  for wishing in Wishing.all {
    var wrong = 0
    for seed in 0..count {
      floor = draw_rounded(Recipe { wishing, narrowest: 300 }, 0.02, seed)
      Layout { rects, unmet, .. } = divide(floor.frame, floor.items, floor.wishes)
      is_in_place = floor.keeps_places(rects) or floor.could_be(rects)
      if not (unmet.is_empty() and is_in_place) { is_good = false }
      if not (unmet.is_empty() and is_in_place) or floor.worst_error(rects) > 0.02 { wrong += 1 }
    }

    Console.print("rounded, {wishing.name}: {wrong} wrong")
    if 1000 * wrong > count * Int(wishing is :more_than_doors) { is_good = false }
  }

  if is_good { 0 } else { 1 }
}
