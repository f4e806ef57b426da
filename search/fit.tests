import random
import ../test/support/model { obeys_kinds, obeys_spec, rect }
import ../request { Entry, Frame, Item, Kind }
import ./units { to_steps }

const frame = Frame { width: 9, height: 6 }
const plain: Item = Item { x: 0, y: 0, area: 1 }

// Fits three rooms, which start in a row from left to right.
fn fitted(kinds: [Kind], seed: Int) -> Bool {
  entries = kinds.map(kind => Entry { item: plain, kind })
  positions = [0, 0, 9, 6, 3, 6].map(units => to_steps(units))
  var plan = Plan.new([[0, 1, 4, 3], [4, 1, 5, 3], [5, 1, 2, 3]], positions), rng = random.new(seed)
  if not fit_minimums(edit plan, Goals.of_revision(frame, entries), edit rng) { return false }
  expect obeys_spec(frame, [plain, plain, plain], plan.rects())
  expect obeys_kinds(frame, entries, plan.rects())
  true
}

test "the rooms are rearranged to put a lock in its place" (seed: Int) {
  expect fitted([:loose, :locked(rect(7, 4, 9, 6)), :loose], seed)
}

test "a loose room is put between two locks that don't touch" (seed: Int) {
  expect fitted([:locked(rect(0, 0, 2, 6)), :locked(rect(4, 0, 9, 6)), :loose], seed)
}

test "kept rooms that start on the wrong sides are put right" (seed: Int) {
  expect fitted([:kept(rect(6, 0, 9, 6)), :loose, :kept(rect(0, 0, 3, 6))], seed)
}

expect not fitted([:loose, :locked(rect(3, 2, 6, 4)), :loose], 0)
