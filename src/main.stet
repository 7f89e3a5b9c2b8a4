// carpet [--level LEVEL] [--size N] [--seed N] [--task TASK] [--out FOLDER]
// carpet --check FILE [--out FOLDER]
import cli
import io
import system
import ./answer_key
import ./check_page
import ./findings { Findings }
import ./random_swatches { PuzzleSize }
import ./puzzle { Lesson, Level, Puzzle, Task }
import ./report
import ./sheet
import ./weave_file

// Saves a sheet of weaving puzzles and its answer key as SVG, and prints their names. Or
// checks whether a weave of your own holds together.
data Options {
  level: Level?,      // how well the loose layer is hidden (medium by default)
  size: PuzzleSize?,  // threads each way (6, 7 or 8 by default, from easy to hard)
  seed: u64?,         // the same seed gives the same puzzles (random by default)
  task: Task?,        // the task in all three rows (two to color and one to mend by default)
  check: cli.File?,   // check the grid or the loom draft in this file
  out: cli.File?,     // where to save (this folder by default)
}
  where check is none or task is none, "--task can't be used with --check",
    check is none or level is none, "--level can't be used with --check",
    check is none or size is none, "--size can't be used with --check",
    check is none or seed is none, "--seed can't be used with --check"

Options is cli.Cli {
  level as "-l --level", task as "--task", out as "-o --out FOLDER"
}

// A seed that we choose is short enough to copy from a printed page.
const fresh_seeds = 1_000_000

// The name has all that decides the puzzles, so a run never replaces a page of other puzzles.
fn file_name(lesson: Lesson, kind: Str) -> Text {
  ending = if lesson.task is some(task) { "{task.name}-{kind}" } else { kind }
  "carpet-{lesson.level.name}-{lesson.size}x{lesson.size}-{lesson.seed}-{ending}.svg"
}

// Pages for one task never replace those for the other, or those for none.
pub proof fn tasks_share_no_name(one: Lesson, other: Lesson, kind: Str, other_kind: Str) {
  require one.task != other.task
  require kind is "key" | "sheet", other_kind is "key" | "sheet"

  claim file_name(one, kind) != file_name(other, other_kind)
}

// A sheet isn't even drawn until the key to those very puzzles has been saved.
claim before sheet.draw(_, asked) {
  any answer_key.draw(_, answered) returned key {
    identical(answered, asked) and save(svg: key) returned _
  }
}

// Adds the path of each page to `saved`, once it's there.
fn save_pages(lesson: Lesson, puzzles: [Puzzle], folder: Path, edit saved: List<Path>) {
  // Printing to a closed pipe ends the program, which would leave the job half done.
  claim never uses Stdout

  io.make_folders(folder)

  // The key comes first, so that a run that fails never leaves a sheet without its answers.
  save("{folder}/{file_name(lesson, "key")}", answer_key.draw(lesson, puzzles), edit saved)
  save("{folder}/{file_name(lesson, "sheet")}", sheet.draw(lesson, puzzles), edit saved)
}

fn save(path: Path, svg: Str, edit saved: List<Path>) {
  claim if succeeds { io.save(path, svg) returned _ }

  io.save(path, svg)
  saved.push(path)
}

// One slash follows the folder, however many the teacher ended it with.
fn printed_name(page: Path) -> Text {
  path = page.display()
  (typed_folder, some(name)) = path.cut_last('/') else panic("a page is saved in a folder")
  var folder = typed_folder
  while folder.strip_suffix("/") is some(shorter) { folder = shorter }
  "{folder}/{name}"
}

fn make_puzzles(lesson: Lesson, folder: Path) -> u8 {
  var saved = List<Path>(), exit_code: u8 = 0
  save_pages(lesson, lesson.puzzles(), folder, edit saved) catch e {
    exit_code = io.report(1, "carpet: {e}")
  }

  for path in saved { Console.print(printed_name(path)) }
  exit_code
}

// A disk takes 255 bytes in a name, and the rest of a check page's name uses 17.
const max_name_bytes = 238

// Returns a file's last folder, a hyphen, and its name without its last extension. This takes the
// path as it was typed, since a Path's text leaves out a folder that is `.`.
fn weave_name(typed_path: Str) -> Text {
  parts = typed_path.split('/').filter(part => not part.is_empty())
  file = parts.last() else panic("a file that was read has a name")
  before_dot = file.cut_last('.').0
  stem = if before_dot.is_empty() { file } else { before_dot }

  var folder: Text = parts.get(parts.size - 2) else return stem
  if folder is "." | ".." { return stem }

  // A folder that's too long is cut short, or the page couldn't be saved.
  while not folder.is_empty() {
    name = "{folder}-{stem}"
    if system.raw_name_bytes(name).size <= max_name_bytes { return name }
    _ = folder.pop()
  }

  stem
}

fn save_check_page(name: Str, findings: Findings, folder: Path) -> Path {
  path: Path = "{folder}/carpet-check-{name}.svg"
  io.make_folders(folder)
  io.save(path, check_page.draw(name, findings))
  path
}

fn check_weave(file: Path, typed_path: Str, folder: Path) -> u8 {
  // Nothing is printed until the page is saved, and the report is of the findings on that page.
  claim before Console.print(_) { io.save returned _ }
  claim before report.lines(reported) { save_check_page(findings: reported) returned _ }

  // Nothing is saved, and no folder is made, for a file that's refused.
  claim before save_check_page(_, _, _) { weave_file.read returned _ }

  contents = io.read(file) catch e { return io.report(1, "carpet: {e}") }
  swatch = weave_file.read(contents) catch e { return io.report(2, "carpet: {file}: {e}") }
  findings = Findings(swatch)
  path = save_check_page(weave_name(typed_path), findings, folder) catch e {
    return io.report(1, "carpet: {e}")
  }

  for line in report.lines(findings) { Console.print(line) }
  Console.print(printed_name(path))
  0
}

fn main() -> u8 {
  options = cli.read<Options>("carpet", reject_repeats: true) catch e { return cli.report(e) }
  folder = options.out?.path() else "."
  if options.check is some(file) {
    return check_weave(file.path(), file.setting().path_text(), folder)
  }

  level = options.level else :medium
  lesson = Lesson {
    level,
    size: options.size else level.default_size,
    seed: options.seed else u64(Random.below(fresh_seeds)),
    task: options.task,
  }

  make_puzzles(lesson, folder)
}
