// Works out how to set up a loom for a weave.
import ./weave { Crossing, Position, Weave }

// Shafts and treadles are counted from 0 here, and from 1 in print.
pub data LoomDraft {
  threading: List<Int>,     // Each warp's shaft.
  tie_up: List<List<Int>>,  // The shafts that each treadle raises.
  treadling: List<Int>,     // Each weft's treadle.
}

// Whether a loom that's set up like this raises a warp just where the weave has it on top.
pub spec fn LoomDraft.weaves(self, weave: Weave) -> Bool {
  @threading.size == weave.size.warps
    and @treadling.size == weave.size.wefts
    and (every treadle in @treadling { 0 <= treadle < @tie_up.size })
    and every crossing: Crossing {
      if weave.has_crossing(crossing) {
        @tie_up[@treadling[crossing.row]].has(@threading[crossing.column])
          == weave.is_warp_on_top(crossing)
      }
    }
}

// Identical warps share a shaft, and identical wefts share a treadle.
pub fn LoomDraft.new(weave: Weave) -> LoomDraft {
  claim result.weaves(weave)

  shafts = number_alike(List.filled_by(weave.size.warps, column => weave.overs(:warp(column))))
  treadles = number_alike(List.filled_by(weave.size.wefts, row => weave.overs(:weft(row))))
  LoomDraft {
    threading: shafts.numbers,
    tie_up: treadles.first_uses.map(row => raised_shafts(weave, shafts.first_uses, row)),
    treadling: treadles.numbers,
  }
}

// Each thread's number, and the first thread that has each number.
data Numbering { numbers: List<Int>, first_uses: List<Position> }

// Numbers the threads' patterns in order of first use.
fn number_alike(patterns: [List<Bool>]) -> Numbering {
  proved require patterns.size <= weave.max_size

  claim result.numbers.size == patterns.size
  claim every first in result.first_uses { first < patterns.size }
  claim every at, number in result.numbers {
    0 <= number < result.first_uses.size and patterns[result.first_uses[number]] == patterns[at]
  }

  var numbers = List<Int>(), first_uses = List<Position>()
  for at, pattern in patterns {
    if first_uses.find_where(first => patterns[first] == pattern) is some(number) {
      numbers.push(number)
    } else {
      numbers.push(first_uses.size)
      first_uses.push(at)
    }
  }

  Numbering { numbers, first_uses }
}

// Returns the shafts that are up for one weft, given a warp of each shaft.
fn raised_shafts(weave: Weave, warps: [Position], row: Position) -> List<Int> {
  claim every shaft, column in warps {
    result.has(shaft) == weave.is_warp_on_top(Crossing { column, row })
  }

  var raised = List<Int>()
  for shaft, column in warps {
    if weave.is_warp_on_top(Crossing { column, row }) { raised.push(shaft) }
  }

  raised
}

pub fn LoomDraft.lines(self) -> List<Text> {
  treadles = @tie_up.map(shafts => if shafts.is_empty() { "-" } else { joined(shafts, "+") })
  [
    "threading: {joined(@threading, " ")}",
    "tie-up: {treadles.join(" ")}",
    "treadling: {joined(@treadling, " ")}",
  ]
}

fn joined(numbers: [Int], separator: Str) -> Text {
  numbers.map(number => "{number + 1}").join(separator)
}
