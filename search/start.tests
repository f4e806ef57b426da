import random
import ../test/support/planted { Recipe, plant }
import ../test/support/revisions { kept }
import ../test/support/model { obeys_kinds, obeys_spec, rect }
import ../request { Entry, Item }
import ./fit { fit_minimums }

const frame = Frame { width: 60, height: 40 }

fn started(entries: [Entry], seed: Int) -> List<Rect> {
  var rng = random.new(seed)
  (draw_start(Goals.of_revision(frame, entries), edit rng) else panic("it has a start")).rects()
}

test "rectangles that cover the frame are the start" (seed: Int) {
  given = plant(Recipe { count: 12, frame }, seed).answer
  expect started(given.map(each => kept(each)), seed) == given
}

test "a loose room is cut into the kept room that's at its point" (seed: Int) {
  loose = Entry { item: Item { x: 55, y: 20, area: 1 } }
  expect started([kept(rect(0, 0, 10, 40)), kept(rect(10, 0, 60, 40)), loose], seed)
    == [rect(0, 0, 10, 40), rect(10, 0, 35, 40), rect(35, 0, 60, 40)]
}

test "a gap beside a lock is closed by the other neighbor" (seed: Int) {
  lock = Entry { ..kept(rect(0, 0, 10, 40)), kind: :locked(rect(0, 0, 10, 40)) }
  expect started([lock, kept(rect(30, 0, 60, 40))], seed)
    == [rect(0, 0, 10, 40), rect(10, 0, 60, 40)]
}

test "the middle of a pinwheel is closed, and the arms keep their sides" (seed: Int) {
  arms = [rect(0, 0, 40, 10), rect(40, 0, 60, 30), rect(20, 30, 60, 40), rect(0, 10, 20, 40)]
  entries = arms.map(each => kept(each))
  rects = started(entries, seed)
  expect obeys_spec(frame, entries.map(entry => entry.item), rects)
  expect obeys_kinds(frame, entries, rects)
}

test "many rooms with wide gaps all around them get a start that keeps their sides" (seed: Int) {
  var rng = random.new(seed), entries = List<Entry>()
  for _ in 0..100 {
    (left, top) = (rng.below(50), rng.below(32))
    given = rect(left, top, left + rng.between(1, 10), top + rng.between(1, 8))
    if not entries.any(entry => entry.given() is some(other) and other.overlaps(given)) {
      entries.push(kept(given))
    }
  }

  goals = Goals.of_revision(frame, entries)
  var plan = draw_start(goals, edit rng) else panic("it has a start")
  expect fit_minimums(edit plan, goals, edit rng)
  expect obeys_spec(frame, entries.map(entry => entry.item), plan.rects())
  expect obeys_kinds(frame, entries, plan.rects())
}

test "a loose room goes to its point, or to a gap if those come first" (
  seed: Int,
  gaps_first: Bool,
) {
  var rng = random.new(seed)
  entries = [
    kept(rect(0, 0, 40, 20)),
    kept(rect(0, 20, 60, 40)),
    Entry { item: Item { x: 0, y: 40, area: 1 } },
  ]
  plan =
    draw_start(Goals.of_revision(frame, entries), edit rng, gaps_first) else panic("it has a start")
  expect plan.rects()[2] == if gaps_first { rect(40, 0, 60, 20) } else { rect(0, 20, 30, 40) }
}
