import ./drafts { draft }

test "warps have letters, and wefts have numbers" {
  weave = draft("|- -|")
  expect weave.threads().map(thread => thread.label()).join(" ") == "A B 1 2"
  expect weave.crossings().map(crossing => crossing.label()).join(" ") == "A1 A2 B1 B2"
  expect Crossing { column: 11, row: 11 }.label() == "L12"
}

test "a flip swaps over and under at one crossing" {
  weave = draft("|- ||")
  b1 = Crossing { column: 1, row: 0 }
  expect weave.top(b1) == :weft(0) and weave.bottom(b1) == :warp(1)
  expect weave.flipped(b1) == draft("|| ||")
  expect weave.flipped(b1).flipped(b1) == weave
}
