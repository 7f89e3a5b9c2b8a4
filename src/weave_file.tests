import random
import ./grids { grid, numbered }
import ./loom_draft { LoomDraft }

// Returns the number of the line at fault, if there is one, and the name of the problem.
fn refusal(contents: [u8]) -> Text {
  _ = read(contents) catch e {
    return if e.line_number is some(line) { "{line} {e.problem.name}" } else { e.problem.name }
  }

  "accepted"
}

test "a grid has a line for each weft, with x where the warp is on top" {
  contents = each(
    "x.xx\nxxx.\n",
    "x.xx\nxxx.",
    "\r\nx.xx \r\nxxx.\r\n\r\n",
    "\u{feff} \t \n  x . x x\n\txx x.\r",
  )
  expect read(contents) == grid("x.xx xxx.")
}

test "a draft has a warp on top where any of the weft's treadles raises its shaft" {
  contents = each(
    "threading: 24 1 2\ntie-up: 1 - 2+24 7\ntreadling: 1 2 3 3+1\n",
    "\r\n  threading :24  1\t2 \r\n\r\ntie-up: 1+1 - 24 + 2 7\r\ntreadling: 01 2+4 3 1 +3",
  )
  expect read(contents) == grid(".x. ... x.x xxx")
}

test "a bad grid is refused at its first fault" {
  expect refusal("x.x.\n\n.x.x\nx.x\n") == "3 second_grid"
  expect refusal("\nx.x.\n.x.x\nx.x\n") == "4 uneven_row"
  expect refusal("x.\n.x\n\n\nx.x\n.x.\n") == "5 second_grid"
  expect refusal("x.\n.x.\n\nx.\n") == "2 uneven_row"
  expect refusal("x.\n.x.\nxo\n") == "2 uneven_row"
  expect refusal("x.\n.X\n.\n") == "2 stray_mark"
  expect refusal("x.\n.×\n") == "2 stray_mark"
  expect refusal(concat(["x.\n.", [0xff], "\n"])) == "2 stray_mark"
  expect refusal("x.\n.x\ntreadling: 1 2\n") == "3 stray_mark"
  expect refusal("\nx\n.\n") == "2 warp_count"
  expect refusal("{"x".repeat(25)}\n".repeat(2)) == "1 warp_count"
  expect refusal("x.\n".repeat(25) + "oo\n") == "25 weft_count"
  expect refusal(each("", "\n \n", "x.\n")) == "weft_count"
}

test "of several faults in one row, a slip is named first, and then its marks and its length" {
  full = "x.\n".repeat(24)
  expect refusal("xx\n\nx x\n") == "3 second_grid"
  expect refusal("xx\nx o\n") == "2 space_for_dot"
  expect refusal("x.\n.xo\n") == "2 stray_mark"
  expect refusal("x.\nx\n") == "2 uneven_row"
  expect refusal(full + "xo\n") == "25 stray_mark"
  expect refusal(full + "x.x\n") == "25 uneven_row"
}

test "in a grid with no dot, a space in a row is at fault, and a line of spaces is blank" {
  expect refusal("xx\n{each(" xx", "x x", "xx\t", "x x x", "x o")}\nx x\n") == "2 space_for_dot"
  expect refusal("xx\nxxx\nx x\n") == "2 uneven_row"
  expect refusal("xx\n  \nxx\n") == "3 second_grid"
  expect read("  \r\nxx\r\nxx\r\n\t\r\n") == grid("xx xx")
}

table GridLine | text: Str {
  left_up      | "x."
  right_up     | ".x"
  empty        | ""
  spaces       | " \t"
}

type GridLines = List<GridLine> where it.size <= 24

test "a grid is one unbroken run of rows, and any row after that is at fault" (typed: GridLines) {
  contents = typed.map(line => line.text).join(each("\n", "\r\n"))
  start = typed.find_where(line => line is :left_up | :right_up) else typed.size
  size = typed[start..].find_where(line => line is :empty | :spaces) else typed.size - start
  end = start + size
  if typed[end..].find_where(line => line is :left_up | :right_up) is some(gap) {
    expect refusal(contents) == "{end + gap + 1} second_grid"
  } else if size < 2 {
    expect refusal(contents) == "weft_count"
  } else {
    expect read(contents) == grid(typed[start..end].map(line => line.text).join(" "))
  }
}

// A file needs two threads each way, and rows this short often have no dot.
type TypedSize = Int where 2 <= it <= 5

// Returns a row for each weft, in which `weft_mark` stands for the dot.
fn typed_rows(swatch: Weave, weft_mark: Str) -> List<Text> {
  List.filled_by(swatch.size.wefts, row => {
    List
      .filled_by(swatch.size.warps, column => {
        if swatch.is_warp_on_top(weave.Crossing { column, row }) { "x" } else { "{weft_mark}" }
      })
      .join("")
  })
}

test "a grid typed with spaces for its dots is never read as another weave" (
  warps: TypedSize,
  wefts: TypedSize,
  bits: u64,
) {
  // A row with no x would be a blank line, so one warp is on top all the way down.
  given = numbered(warps, wefts, bits)
  free_column = each(0..warps)
  meant = Weave.new(given.size, at => at.column == free_column or given.is_warp_on_top(at))

  rows = typed_rows(meant, each(" ", "\t"))
  contents = rows.join(each("\n", "\r\n"))
  if typed_rows(meant, ".").find_where(row => row.has('.')) is some(index) {
    expect refusal(contents) == "{index + 1} space_for_dot"
  } else {
    expect read(contents) == meant
  }
}

test "one dot anywhere in a grid lets all its rows be spaced out" {
  meant = numbered(3, 3, ~(u64(1) << each(0..9)))
  space = each(" ", "\t")
  rows = typed_rows(meant, ".").map(row => row.replace("x", "{space}x{space}"))
  expect read(rows.join("\n")) == meant
}

const threading = "threading: 1 2\n"
const tie_up = "tie-up: 1 2\n"
const treadling = "treadling: 1 2\n"

test "a draft has just its three lines, in order" {
  expect refusal(threading + tie_up + treadling) == "accepted"
  expect refusal(tie_up + threading + treadling) == "1 no_threading"
  expect refusal(threading + treadling) == "2 no_tie_up"
  expect refusal(threading + "\ntie-up 1 2\n" + treadling) == "3 no_tie_up"
  expect refusal(threading) == "no_tie_up"
  expect refusal(threading + tie_up + "\n") == "no_treadling"
  expect refusal(threading + tie_up + treadling + "\n" + treadling) == "5 extra_line"
  expect refusal(threading + "tie-up: 0\n") == "2 bad_shaft"
  expect refusal(threading + tie_up + "treadling: 1 3\nx.\n") == "3 unknown_treadle"
}

test "shafts and treadles are numbers from 1 to 24" {
  entry = each("0", "25", "-1", "2+", "2++1", "2+-", "1,2", "1.0", "x", "99999999999999999999")
  expect refusal("threading: 1 {entry}\n" + tie_up + treadling) == "1 bad_shaft"
  expect refusal(threading + "tie-up: 1 {entry}\n" + treadling) == "2 bad_shaft"
  expect refusal(threading + tie_up + "treadling: 1 {entry}\n") == "3 bad_treadle"
}

test "a warp has one shaft, and a weft has a treadle that the tie-up gives" {
  expect refusal("threading: 1 {each("1+2", "+2", "-")}\n" + tie_up + treadling) == "1 bad_shaft"
  expect refusal(threading + tie_up + "treadling: 1 -\n") == "3 bad_treadle"
  expect refusal(threading + tie_up + "treadling: 1 2+3\n") == "3 unknown_treadle"
}

test "a draft has 2 to 24 threads each way, and 1 to 24 treadles" {
  ones = " 1".repeat(each(0, 1, 25))
  expect refusal("threading:{ones}\n" + tie_up + treadling) == "1 warp_count"
  expect refusal(threading + tie_up + "treadling:{ones}\n") == "3 weft_count"
  expect refusal(threading + "tie-up:{" 1".repeat(each(0, 25))}\n" + treadling) == "2 treadle_count"
}

test "a missing plus is named before any other fault in the tie-up or after it" {
  treadles = each("12 23 34 14", "34 12", "13+x", "x+13", "x 13", "13" + " 1".repeat(24))
  expect refusal(threading + "\ntie-up: {treadles}\ntreadling: 0\n") == "3 missing_plus"
}

type OneDigit = Int where 1 <= it <= 9
type Shafts = List<OneDigit> where 2 <= it.size <= 9

test "with up to nine shafts, a tie-up that lacks any plus sign is refused" (
  warps: Shafts,
  raised: Shafts,
) {
  start = "threading: {warps.map(shaft => "{shaft}").join(" ")}\ntie-up: 1 "
  treadle = raised.map(shaft => "{shaft}").join("+")
  end = "\ntreadling: 1 {each(1, 2)}\n"
  expect refusal(start + treadle + end) == "accepted"

  for at, mark in treadle.bytes {
    if mark == '+' {
      expect refusal(start + treadle[..at] + treadle[at + 1..] + end).starts_with("2 ")
    }
  }
}

test "a tie-up may name any shaft that has a warp, and an empty one only up to 9" {
  shaft = each(2..=24)
  rest = "tie-up: 1 {each("", "1+", "1 + 0")}{shaft}\ntreadling: 1 {each(1, 2)}\n"
  expect refusal("threading: 1 {shaft}\n" + rest) == "accepted"
  expect refusal("threading: 1 1\n" + rest)
    == if shaft <= 9 { "accepted" } else { "2 missing_plus" }
}

type FileSize = Int where 2 <= it <= 24

fn expect_round_trip(warps: FileSize, wefts: FileSize, seed: u64) {
  var rng = random.new(seed)
  rows = List.filled_by(wefts, _ => {
    List.filled_by(warps, _ => if rng.below(2) == 0 { "x" } else { "." }).join("")
  })

  given = read(rows.join("\n"))
  expect given == grid(rows.join(" "))
  expect read(LoomDraft(given).lines().join("\n")) == given
}

test "the printed draft of any grid weaves that grid" (
  warps: FileSize,
  wefts: FileSize,
  seed: u64,
) {
  expect_round_trip(warps, wefts, seed)
}

test "the smallest and the largest weaves are read in both forms" {
  expect_round_trip(each(2, 24), each(2, 24), 1)
}

test "a damaged file is read or refused, and never panics" (at: u8, damage: List<u8>) {
  whole = each("x.x\n.x.\n", threading + "tie-up: 1+2 -\n" + treadling)
  cut = at % whole.size
  _ = refusal(concat([whole[..cut], damage, whole[cut + 1..]]))
}
