import ./grids { grid }

test "warps have letters, and wefts have numbers" {
  weave = grid("x. .x")
  expect weave.threads().map(thread => thread.label()).join(" ") == "A B 1 2"
  expect weave.crossings().map(crossing => crossing.label()).join(" ") == "A1 A2 B1 B2"
  expect Crossing { column: 11, row: 11 }.label() == "L12"
  expect Crossing { column: 23, row: 23 }.label() == "X24"
}

test "a weave needn't be square" {
  weave = grid("xx. .x.")
  expect weave.threads().map(thread => thread.label()).join(" ") == "A B C 1 2"
  expect weave.crossings().map(crossing => crossing.label()).join(" ") == "A1 A2 B1 B2 C1 C2"
  expect weave.overs(:warp(0)) == [true, false]
  expect weave.overs(:weft(0)) == [false, false, true]
}

test "a flip swaps over and under at one crossing" {
  weave = grid("x. xx")
  b1 = Crossing { column: 1, row: 0 }
  expect weave.top(b1) == :weft(0) and weave.bottom(b1) == :warp(1)
  expect weave.flipped(b1) == grid("xx xx")
  expect weave.flipped(b1).flipped(b1) == weave
}
