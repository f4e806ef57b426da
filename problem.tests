import ./request { Kind }
import ./test/support/model { rect }
import ./test/support/samples { sized }

const frame = Frame { width: 10, height: 6 }
const plain: Item = Item { x: 0, y: 0, area: 1 }

fn pinned(take pins: List<Edge>) -> Item { Item { ..plain, pins } }

test "a frame's sides are from 1 to the limit" {
  expect check_request(Frame { width: 1, height: max_side }, [plain], []) succeeds
  side = each(0, -1, max_side + 1, Int.max_value())
  expect check_request(Frame { width: side, height: 1 }, [plain], []) fails :bad_frame
  expect check_request(Frame { width: 1, height: side }, [plain], []) fails :bad_frame
}

test "a malformed item is named" {
  expect check_request(frame, [], []) fails :no_items
  expect check_request(frame, [plain, Item { ..plain, area: 0 }], []) fails :bad_area(1)
  expect check_request(frame, [plain, each(sized(-1, 1), sized(1, -1))], []) fails :bad_minimum(1)
  expect check_request(frame, [sized(0, 0)], []) succeeds
}

test "a malformed wish is named" {
  items = [plain, plain]
  good = Wish { a: 0, b: 1, length: 1 }
  expect check_request(frame, items, [good, Wish { ..good, length: 0 }]) fails :bad_length(1)
  expect check_request(frame, items, [good, Wish { ..good, weight: 0 }]) fails :bad_weight(1)
  (a, b) = each((0, 0), (-1, 0), (0, -1), (2, 0), (0, 2))
  expect check_request(frame, items, [good, Wish { ..good, a, b }]) fails :bad_neighbors(1)
}

test "the options' weights are finite and not negative" {
  bad = each(-1.0, F64.infinity(), 0.0 / 0.0)
  expect check_options(Options { area_weight: each(bad, 0.0) }) fails :bad_options
  expect check_options(Options { sketch_weight: bad }) fails :bad_options
  expect check_options(Options { shape_weight: bad }) fails :bad_options
  expect check_options(Options { sketch_weight: 0.0, shape_weight: 0.0 }) succeeds
}

test "minimums may fill the frame, but not exceed it" {
  expect check_request(frame, [sized(10, 6)], []) succeeds
  expect check_request(frame, [plain, each(sized(11, 1), sized(1, 7))], []) fails :item_too_large(1)
  expect check_request(frame, [sized(5, 6), sized(5, 6)], []) succeeds
  expect check_request(frame, [sized(5, 6), sized(5, 6), sized(0, 0)], []) fails :minimums_too_large
}

test "pinned items may fill an edge, but not exceed it" {
  on_left = Item { ..sized(1, 3), pins: [:left, :left] }
  expect check_request(frame, [on_left, on_left], []) succeeds
  expect check_request(frame, [on_left, on_left, pinned([:left])], []) fails :edge_too_short(:left)
  on_top = Item { ..sized(5, 1), pins: [:top] }
  expect check_request(frame, [on_top, on_top], []) succeeds
  expect check_request(frame, [on_top, on_top, pinned([:top])], []) fails :edge_too_short(:top)
}

test "pins conflict at a corner, at a crossing, and on an edge that one item fills" {
  (a, b) = each(
    (pinned([:left, :top]), pinned([:top, :left])),
    (pinned([:left, :right]), pinned([:top, :bottom])),
    (pinned([:left, :top, :right]), pinned([:top])),
  )

  expect check_request(frame, [a, plain, b], []) fails :pins_conflict(0, 2)
  expect check_request(frame, [b, plain, a], []) fails :pins_conflict(0, 2)
}

test "an item that's pinned to all four edges leaves no room for another" {
  whole = pinned([:left, :top, :right, :bottom])
  expect check_request(frame, [whole], []) succeeds
  expect check_request(frame, [whole, plain], []) fails :pins_conflict(0, 1)
}

expect "{Problem.edge_too_short(:top)}" == "the top edge is too short for the items pinned to it"

fn message(problem: Problem) -> Text { "{problem}" }

test message {
  :bad_frame           => "the frame's sides must be from 1 to 1,000,000,000"
  :no_items            => "there are no items to fill the frame"
  :bad_area(3)         => "item 3 must have an area of at least 1"
  :bad_minimum(3)      => "item 3 has a negative minimum side"
  :bad_neighbors(3)    => "wish 3 must name two different items"
  :bad_length(3)       => "wish 3 must have a length of at least 1"
  :bad_weight(3)       => "wish 3 must have a weight of at least 1"
  :bad_options         => "the options' weights must be finite and not negative, area_weight can't be 0, and grid must be at least 1"
  :outside_frame(3)    => "item 3 has a rectangle that reaches outside the frame"
  :overlap(3, 4)       => "items 3 and 4 have rectangles that overlap"
  :bad_lock(3)         => "item 3 is locked to a rectangle that breaks its minimum sides or pins"
  :item_too_large(3)   => "item 3 has a minimum side that's longer than the frame's"
  :minimums_too_large  => "the items' minimum sides need more area than the frame has"
  :pins_conflict(3, 4) => "items 3 and 4 can't both touch the edges that they're pinned to"
  :not_found           => "no layout was found on the grid that fills the frame and keeps every minimum, pin, lock and side"
}

test "in the largest frame, minimums may take the last unit, but not one more" {
  largest = Frame { width: max_side, height: max_side }
  most = [sized(max_side, max_side - 1), sized(max_side - 1, 1), sized(1, 1)]
  expect check_request(largest, most, []) succeeds
  expect check_request(largest, most + [plain], []) fails :minimums_too_large

  edge = each(Edge.all)
  long = if edge is :left | :right { sized(1, max_side - 1) } else { sized(max_side - 1, 1) }
  along: List<Item> = [Item { ..long, pins: [edge] }, pinned([edge])]
  expect check_request(largest, along, []) succeeds
  expect check_request(largest, along + [pinned([edge])], []) fails :edge_too_short(edge)
}

fn entry(kind: Kind, take item: Item = plain) -> Entry { Entry { item, kind } }

test "a given rectangle may reach the frame's edge, but not cross it" {
  expect check_rects(frame, [entry(:loose), entry(:kept(rect(0, 0, 10, 6)))]) succeeds
  outside = each(rect(0, 0, 11, 6), rect(0, 0, 10, 7), rect(11, 0, 10, 6), rect(0, 7, 10, 6))
  kind: Kind = each(:kept(outside), :locked(outside))
  expect check_rects(frame, [entry(:loose), entry(kind)]) fails :outside_frame(1)
}

test "given rectangles may touch, but not overlap" {
  first = entry(each(:kept(rect(0, 0, 5, 3)), :locked(rect(0, 0, 5, 3))))
  expect check_rects(frame, [first, entry(:loose), entry(:kept(rect(5, 0, 9, 3)))]) succeeds
  expect check_rects(frame, [first, entry(:loose), entry(:kept(rect(4, 2, 9, 6)))]) fails :overlap(
    0,
    2,
  )
}

test "a kept rectangle may break its item's minimum sides and pins, but a locked one may not" {
  (item, given) = each(
    (sized(4, 1), rect(1, 1, 4, 3)),
    (sized(1, 3), rect(1, 1, 4, 3)),
    (pinned([each(Edge.all)]), rect(1, 1, 4, 3)),
    (sized(0, 0), rect(1, 1, 1, 3)),
    (sized(0, 0), rect(4, 3, 1, 1)),
  )

  expect check_rects(frame, [entry(:kept(given), item)]) succeeds
  expect check_rects(frame, [entry(:locked(given), item)]) fails :bad_lock(0)
}
