// Divides a request that's known to have a perfect answer, and says how close it came and how long
// it took. The arguments are the numbers of items to try.

import abut { divide }
import ../test/support/planted { Recipe, mean_area_error, plant }

fn main() -> u8 {
  for arg in Env.args() {
    count = arg.to_int() else 0
    if count < 1 {
      Log.line("each argument must be a number of items")
      return 2
    }

    request = plant(Recipe { count }, seed: 1)
    start = Clock.monotonic()
    layout = divide(request.frame, request.items, request.wishes)
    time = Clock.monotonic() - start

    error = (100.0 * mean_area_error(layout.rects, request.answer)).to_fixed(1)
    met = request.wishes.size - layout.unmet.size
    Console.print(
      "{count} items: {met} of {request.wishes.size} wishes, areas off by {error}%, {time.ms()} ms"
    )
  }

  0
}
