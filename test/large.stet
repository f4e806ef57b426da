// Checks the quality of the search on a request that's too large for the other tests.

import abut { divide }
import ./support/planted { Recipe, mean_area_error, plant }

fn main() -> u8 {
  request = plant(Recipe { count: 300 }, seed: 1)
  layout = divide(request.frame, request.items, request.wishes)
  unmet = F64(layout.unmet.size) / F64(request.wishes.size)
  error = mean_area_error(layout.rects, request.answer)
  Console.print(
    "{unmet.to_fixed(3)} of the wishes are unmet, and the areas are off by {error.to_fixed(3)}"
  )
  if unmet < 0.015 and error < 0.03 { 0 } else { 1 }
}
