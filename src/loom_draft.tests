import ./grids { grid, numbered }

fn printed(rows: Str) -> Text { LoomDraft(grid(rows)).lines().join("\n") }

test "identical warps share a shaft, and identical wefts share a treadle" {
  expect printed("xx..xx .xx..x ..xx.. x..xx.")
    == "threading: 1 2 3 4 1 2\ntie-up: 1+2 2+3 3+4 1+4\ntreadling: 1 2 3 4"
  expect printed(".xx .xx x.. .xx") == "threading: 1 2 2\ntie-up: 2 1\ntreadling: 1 1 2 1"
}

test "a treadle that raises nothing is a dash" {
  expect printed(".. ..") == "threading: 1 1\ntie-up: -\ntreadling: 1 1"
  expect printed("x. ..") == "threading: 1 2\ntie-up: 1 -\ntreadling: 1 2"
}

fn are_in_order_of_first_use(numbers: [Int]) -> Bool {
  var seen = List<Int>()
  for number in numbers { seen.push_unique(number) }
  seen == List.filled_by(seen.size, at => at)
}

// Threads this short are often identical, and so share a shaft or a treadle.
type DraftSize = Int where 1 <= it <= 6

test "a draft has no spare shaft or treadle, and its numbers are in order" (
  warps: DraftSize,
  wefts: DraftSize,
  bits: u64,
) {
  weave = numbered(warps, wefts, bits)
  LoomDraft { threading, tie_up, treadling } = LoomDraft(weave)
  expect are_in_order_of_first_use(threading) and are_in_order_of_first_use(treadling)
  expect tie_up.size == Set.of(treadling).size
  expect tie_up.all(shafts => shafts.is_sorted() and Set.of(shafts).size == shafts.size)
  expect every a in 0..warps {
    every b in 0..warps {
      (threading[a] == threading[b]) == (weave.overs(:warp(a)) == weave.overs(:warp(b)))
    }
  }

  expect every a in 0..wefts {
    every b in 0..wefts {
      (treadling[a] == treadling[b]) == (weave.overs(:weft(a)) == weave.overs(:weft(b)))
    }
  }
}
