import ./test/support/model { rect }

test shared_length {
  rect(0, 0, 4, 4), rect(4, 1, 6, 9) => 3
  rect(4, 1, 6, 9), rect(0, 0, 4, 4) => 3
  rect(0, 0, 4, 4), rect(1, 4, 3, 5) => 2
  rect(0, 0, 4, 4), rect(4, 4, 6, 6) => 0  // They meet at a corner.
  rect(0, 0, 4, 4), rect(5, 0, 6, 4) => 0
  rect(0, 0, 4, 4), rect(4, 6, 6, 8) => 0  // They're on one line, but apart.
}

test "four rectangles around a cross share four walls, and none diagonally" {
  walls = shared_walls([rect(0, 0, 2, 3), rect(2, 0, 5, 3), rect(0, 3, 2, 4), rect(2, 3, 5, 4)])
  expect walls == [
    Wall { a: 0, b: 1, segment: Segment { x1: 2, y1: 0, x2: 2, y2: 3 } },
    Wall { a: 0, b: 2, segment: Segment { x1: 0, y1: 3, x2: 2, y2: 3 } },
    Wall { a: 1, b: 3, segment: Segment { x1: 2, y1: 3, x2: 5, y2: 3 } },
    Wall { a: 2, b: 3, segment: Segment { x1: 2, y1: 3, x2: 2, y2: 4 } },
  ]
}

expect rect(0, 0, max_side, max_side).area() == 1_000_000_000_000_000_000
