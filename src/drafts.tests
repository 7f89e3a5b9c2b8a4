// Weaves for tests, and a slow model of the spec that tries every group of threads.
import ./weave { Crossing, SwatchSize, Thread, Weave }

// Reads a weave such as "|- -|": a word for each row, with | where the warp is on top.
pub fn draft(text: Str) -> Weave {
  rows = text.words().list()
  Weave.new(rows.size, crossing => rows[crossing.row][crossing.column] == '|')
}

// Each number below 2^(size * size) gives a different weave.
pub fn numbered(size: SwatchSize, number: u64) -> Weave {
  Weave.new(size, crossing => ((number >> (crossing.row * size + crossing.column)) & 1) == 1)
}

// Tries each way to choose some warps and some wefts, other than none of them or all of them.
pub fn loose_groups(weave: Weave) -> List<Set<Thread>> {
  size = weave.size
  var groups = List<Set<Thread>>()
  for choice in 1..(1 << (2 * size)) - 1 {
    if not is_on_top_of_the_rest(weave, choice) { continue }
    var group = Set<Thread>()
    for at in 0..size {
      if has_bit(choice, at) { group.add(:warp(at)) }
      if has_bit(choice, size + at) { group.add(:weft(at)) }
    }

    groups.push(group)
  }

  groups
}

fn is_on_top_of_the_rest(weave: Weave, choice: Int) -> Bool {
  for column in 0..weave.size {
    for row in 0..weave.size {
      has_warp = has_bit(choice, column)
      has_weft = has_bit(choice, weave.size + row)
      if has_warp != has_weft and has_warp != weave.is_warp_on_top(Crossing { column, row }) {
        return false
      }
    }
  }

  true
}

fn has_bit(bits: Int, at: Int) -> Bool { ((bits >> at) & 1) == 1 }
