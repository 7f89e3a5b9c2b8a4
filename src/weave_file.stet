// Reads a student's weave, which is written as a grid or as a loom draft.
import ./weave { SwatchSize, ThreadCount, Weave }

const min_threads = 2

// Shafts and treadles are numbered from 1 to this.
const max_number = 24

const max_one_digit = 9

pub table Problem | message: LogLine {
  warp_count      | "a weave has 2 to 24 warps"
  weft_count      | "a weave has 2 to 24 wefts"
  second_grid     | "a file holds one grid, with no blank lines inside it"
  space_for_dot   | "write . where the weft is on top, and not a space or a tab"
  stray_mark      | "a grid has only x and . in its rows"
  uneven_row      | "this row isn't as long as the first"
  no_threading    | "a draft begins with threading:"
  no_tie_up       | "tie-up: has to come after the threading"
  no_treadling    | "treadling: has to come after the tie-up"
  extra_line      | "a draft ends with its treadling"
  missing_plus    | "this names a shaft above 9 that has no warp; shafts are joined by +, as in 1+3"
  bad_shaft       | "a shaft is a number from 1 to 24"
  bad_treadle     | "a treadle is a number from 1 to 24"
  treadle_count   | "a tie-up has 1 to 24 treadles"
  unknown_treadle | "this uses a treadle that the tie-up lacks"
}

// No line is at fault in a file that just ends too soon.
pub data BadFile { line_number: Int?, problem: Problem }

pub BadFile is Shown {
  fn text(self) -> LogLine {
    number = @line_number else return @problem.message
    "line {number}: {@problem.message}"
  }
}

// A line that isn't blank. Its number counts those that are.
data Line { number: Int, text: Str }

fn Line.fault(self, problem: Problem) -> BadFile { BadFile { line_number: @number, problem } }

// Each line is checked in full before the next, so a failure names the first one at fault.
pub fn read(contents: [u8]) -> Weave {
  // A byte that isn't UTF-8 becomes a stray character on its own line.
  decoded = contents.utf8_lossy()
  var lines = List<Line>()
  for index, text in decoded.trim_prefix("\u{feff}").lines() {
    if not text.is_blank() { lines.push(Line { number: index + 1, text }) }
  }

  if lines.first() is some(first) and first.text.has(':') {
    read_draft(lines)
  } else {
    read_grid(lines)
  }
}

fn thread_count(count: Int) -> ThreadCount? {
  if count < min_threads { none } else { ThreadCount.of(count) }
}

fn read_grid(lines: [Line]) -> Weave {
  // The weave is one block of the file: each line from its first row to its last is a weft.
  claim if succeeds {
    result.size.wefts == lines.size
      and lines[lines.size - 1].number == lines[0].number + result.size.wefts - 1
  }

  has_dot = lines.any(line => line.text.has('.'))
  var rows = List<Text>()
  for index, line in lines {
    // A line is refused for just one problem, so the order of the tests picks the message, here and
    // in the two functions below. A slip comes first, since it may have caused the other problems.
    follows_gap = line.number != lines[0].number + index
    if grid_slip(line, follows_gap, has_dot) is some(slip) { fail line.fault(slip) }

    row = line.text.words().list().join("")
    if row_problem(row, rows) is some(problem) { fail line.fault(problem) }
    rows.push(row)
  }

  wefts = thread_count(rows.size) else fail BadFile { line_number: none, problem: :weft_count }
  size = SwatchSize { warps: rows[0].size, wefts }
  Weave.new(size, crossing => rows[crossing.row][crossing.column] == 'x')
}

// Returns the first slip on a line that could get the grid taken for another weave.
fn grid_slip(line: Line, follows_gap: Bool, grid_has_dot: Bool) -> Problem? {
  if follows_gap { return :second_grid }
  has_space = line.text.has(' ') or line.text.has('\t')
  if has_space and not grid_has_dot { return :space_for_dot }
  none
}

// Returns the first reason that a row can't follow those above it. Its marks come before its
// length, since a stray mark may be what makes it too long.
fn row_problem(row: Str, rows_above: [Text]) -> Problem? {
  if not row.bytes.all(mark => mark is 'x' | '.') { return :stray_mark }
  if rows_above.first() is some(first) and row.size != first.size { return :uneven_row }
  if thread_count(row.size) is none { return :warp_count }
  if rows_above.size == weave.max_size { return :weft_count }
  none
}

fn read_draft(lines: [Line]) -> Weave {
  threading = read_threading(after_heading(lines, 0, "threading", :no_threading))
  tie_up = read_tie_up(after_heading(lines, 1, "tie-up", :no_tie_up), threading)
  treadling = read_treadling(after_heading(lines, 2, "treadling", :no_treadling), tie_up.size)
  if lines.get(3) is some(extra) { fail extra.fault(:extra_line) }

  Weave.new(SwatchSize { warps: threading.size, wefts: treadling.size }, crossing => {
    shaft = threading[crossing.column]
    treadling[crossing.row].any(treadle => tie_up[treadle - 1].has(shaft))
  })
}

// Returns what follows the colon on one of a draft's lines.
fn after_heading(lines: [Line], index: Int, heading: Str, problem: Problem) -> Line {
  line = lines.get(index) else fail BadFile { line_number: none, problem }
  (found, some(text)) = line.text.cut(':') else fail line.fault(problem)
  if found.trim() != heading { fail line.fault(problem) }
  Line { number: line.number, text }
}

// Returns each warp's shaft.
fn read_threading(line: Line) -> List<Int> {
  shafts = line.entries().map(entry => number(entry) else fail line.fault(:bad_shaft))
  if thread_count(shafts.size) is none { fail line.fault(:warp_count) }
  shafts
}

// Returns the shafts that each treadle raises. A missing plus is a slip, so it's named even if a
// bad shaft comes before it.
fn read_tie_up(line: Line, threading: [Int]) -> List<Set<Int>> {
  entries = line.entries()
  var treadles = List<Set<Int>>(), has_bad_shaft = false
  for entry in entries {
    shafts = if entry == "-" { Numbers {} } else { numbers(entry) }
    if shafts.good.any(shaft => lacks_plus(shaft, threading)) { fail line.fault(:missing_plus) }
    if shafts.has_bad { has_bad_shaft = true }

    // A longer line is refused below, and a huge one would fill the memory with sets.
    if entries.size <= max_number { treadles.push(shafts.good) }
  }

  if has_bad_shaft { fail line.fault(:bad_shaft) }
  if not (1 <= entries.size <= max_number) { fail line.fault(:treadle_count) }
  treadles
}

// A shaft of two digits that has no warp is taken for two shafts, as 13 is for 1+3.
fn lacks_plus(shaft: Int, threading: [Int]) -> Bool {
  shaft > max_one_digit and not threading.has(shaft)
}

// Returns each weft's treadles.
fn read_treadling(line: Line, treadle_count: Int) -> List<Set<Int>> {
  wefts = line.entries().map(entry => {
    treadles = numbers(entry)
    if treadles.has_bad { fail line.fault(:bad_treadle) }
    treadles.good
  })

  if thread_count(wefts.size) is none { fail line.fault(:weft_count) }
  if wefts.any(treadles => treadles.any(treadle => treadle > treadle_count)) {
    fail line.fault(:unknown_treadle)
  }

  wefts
}

// Splits a line at its spaces, apart from those beside a plus.
fn Line.entries(self) -> List<Text> {
  closed_up = @text.split('+').map(part => part.trim()).join("+")
  closed_up.words().map(word => "{word}")
}

// The parts of an entry that are numbers from 1 to 24, and whether any part isn't.
data Numbers { good: Set<Int> = Set(), has_bad: Bool = false }

// Reads an entry such as 1+4.
fn numbers(entry: Str) -> Numbers {
  var found = Numbers {}
  for digits in entry.split('+') {
    if number(digits) is some(value) { found.good.add(value) } else { found.has_bad = true }
  }

  found
}

fn number(digits: Str) -> Int? {
  value = try digits.parse_digits(10)
  if 1 <= value <= max_number { Int(value) } else { none }
}
