import ./drafts { draft, loose_groups, numbered }

// Each thread goes over and under, but A, C, 1 and 3 are woven only with each other.
const double_cloth = "|--- |||- --|- |-||"

test "plain weave and twill hold, and double cloth and a floating thread don't" {
  expect is_sound(draft("|- -|"))
  expect is_sound(draft("||-- -||- --|| |--|"))
  expect not is_sound(draft(double_cloth))
  expect not is_sound(draft("|-| ||- |-|"))
  expect not is_sound(draft("|"))
}

test "every 3 by 3 weave is sound just when no group is loose" {
  weave = numbered(3, u64(each(0..512)))
  expect is_sound(weave) == loose_groups(weave).is_empty()
}
