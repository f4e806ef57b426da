// Revises drawn edits on grids that their frames and locks are off. Each call checks its own
// answer, so this looks for a panic. An argument sets how many are drawn.

import abut { revise }
import ./support/edits { draw_off_grid }

fn main() -> u8 {
  trials = Env.args().first()?.to_int() else 2000
  var lost = 0
  for seed in 0..trials {
    (drawn, options) = draw_off_grid(seed)
    _ = revise(drawn.frame, drawn.entries, drawn.wishes, options) catch :not_found { lost += 1 }
  }

  // Some have no layout, since their grids are coarse beside their rooms.
  Console.print("{lost} of {trials} edits got no layout")
  if 100 * lost <= trials { 0 } else { 1 }
}
