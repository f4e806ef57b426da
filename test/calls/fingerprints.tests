// Pins some layouts, seed for seed, so that no change to the search goes unnoticed.
import abut { Options, Rect, divide, revise }
import ../support/edits { Change, draw_edit }
import ../support/planted { Recipe, plant }

// One number for a whole layout.
fn fingerprint(rects: [Rect]) -> Int {
  var mixed = 0
  for each in rects {
    for side in [each.left, each.top, each.right, each.bottom] {
      mixed = (31 * mixed + side) % 999_983
    }
  }

  mixed
}

// These numbers come from the last version that had no grid.
test "with a grid of 1, the layouts are what they were, seed for seed" {
  recipe = Recipe { count: 15, min_percent: 70 }
  drafts = List.filled_by(6, seed => {
    house = plant(recipe, seed)
    divide(house.frame, house.items, house.wishes, Options { effort: 200, seed, grid: 1 }).rects
  })

  revisions = Change.all.map(change => {
    drawn = draw_edit(recipe, change, 1)
    revise(drawn.frame, drawn.entries, drawn.wishes, Options {
      effort: 200,
      seed: 1,
      grid: 1,
    }).rects
  })

  expect drafts.map(rects => fingerprint(rects)) == [386864, 375441, 547499, 653921, 528426, 899996]
  expect revisions.map(rects => fingerprint(rects))
    == [881792, 109723, 909235, 427667, 109723, 109723]
}
