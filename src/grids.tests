// Weaves for tests. A grid is written as in a student's file, but with a space between its rows.
import ./weave { SwatchSize, ThreadCount, Weave }

pub const twill = "xx.. .xx. ..xx x..x"

// Each thread goes over and under, but A, C, 1 and 3 are woven only with each other.
pub const double_cloth = "x... xxx. ..x. x.xx"

// Reads a grid such as "x. .x", with x where the warp is on top. This doesn't use weave_file, whose
// tests compare the two.
pub fn grid(text: Str) -> Weave {
  rows = text.words().list()
  size = SwatchSize { warps: rows[0].size, wefts: rows.size }
  Weave.new(size, crossing => rows[crossing.row][crossing.column] == 'x')
}

// Returns a grid as a student's file has it, with a line for each row.
pub fn as_file(text: Str) -> Text { text.replace(" ", "\n") + "\n" }

// Each number below 2^(warps * wefts) gives a different weave.
pub fn numbered(warps: ThreadCount, wefts: ThreadCount, number: u64) -> Weave {
  size = SwatchSize { warps, wefts }
  Weave.new(size, crossing => ((number >> (crossing.row * warps + crossing.column)) & 1) == 1)
}
