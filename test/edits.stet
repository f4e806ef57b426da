// Counts the drawn edits that get not_found, though each has an answer. An argument sets how many
// of each kind are drawn. README.md gives what 200 prints.

import abut { revise }
import ./support/edits { Change, draw_edit }
import ./support/planted { Recipe }

// How many edits in a thousand may get no layout. Many loose items with tight minimums are a
// puzzle.
table allowed_per_thousand(change: Change, min_percent: Int) -> Int {
  :first_draft | 90 => 100
  :loosened    | 90 => 15
  _            | _  => 0
}

fn main() -> u8 {
  trials = Env.args().first()?.to_int() else 10
  var is_good = true
  for change in Change.all {
    var counts = List<Int>()
    for min_percent in [30, 70, 90] {
      for count in [6, 13, 30] {
        var lost = 0
        for seed in 0..trials {
          drawn = draw_edit(Recipe { count, min_percent }, change, seed)
          _ = revise(drawn.frame, drawn.entries, drawn.wishes) catch :not_found { lost += 1 }
        }

        counts.push(lost)
        if 1000 * lost > trials * allowed_per_thousand(change, min_percent) { is_good = false }
      }
    }

    Console.print("{change.name}: {counts}")
  }

  if is_good { 0 } else { 1 }
}
