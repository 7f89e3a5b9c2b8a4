// A slow model of the spec, which tries every group of threads. It has to stay apart from
// lifting.stet, which it checks.
import ./weave { Crossing, SwatchSize, Thread, Weave }

// Returns every loose group. It tries each way to choose some warps and some wefts, other than none
// of them or all of them.
pub fn loose_groups(weave: Weave) -> List<Set<Thread>> {
  SwatchSize { warps, wefts } = weave.size
  var groups = List<Set<Thread>>()
  for choice in 1..(1 << (warps + wefts)) - 1 {
    if not is_on_top_of_the_rest(weave, choice) { continue }
    var group = Set<Thread>()
    for column in 0..warps {
      if has_bit(choice, column) { group.add(:warp(column)) }
    }

    for row in 0..wefts {
      if has_bit(choice, warps + row) { group.add(:weft(row)) }
    }

    groups.push(group)
  }

  groups
}

fn is_on_top_of_the_rest(weave: Weave, choice: Int) -> Bool {
  for column in 0..weave.size.warps {
    for row in 0..weave.size.wefts {
      has_warp = has_bit(choice, column)
      has_weft = has_bit(choice, weave.size.warps + row)
      if has_warp != has_weft and has_warp != weave.is_warp_on_top(Crossing { column, row }) {
        return false
      }
    }
  }

  true
}

fn has_bit(bits: Int, at: Int) -> Bool { ((bits >> at) & 1) == 1 }
