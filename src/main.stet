// carpet [--level LEVEL] [--size N] [--seed N] [--task TASK] [--out FOLDER]
// carpet --check FILE [--out FOLDER]
import cli
import io
import ./answer_key
import ./check_job
import ./random_swatches { PuzzleSize }
import ./page_names { PageFile }
import ./puzzle { Lesson, Level, Puzzle, Task }
import ./sheet

// Saves a sheet of weaving puzzles and its answer key as SVG, and prints their names. Or
// checks whether a weave of your own holds together.
data Options {
  level: Level?,      // how well the loose layer is hidden (medium by default)
  size: PuzzleSize?,  // threads each way (6, 7 or 8 by default, from easy to hard)
  seed: u64?,         // the same seed gives the same puzzles (random by default)
  task: Task?,        // the task in all three rows (two to color and one to mend by default)
  check: cli.File?,   // check the grid or the loom draft in this file
  out: cli.File?,     // where to save (this folder by default)
}
  where check is none or task is none, "--task can't be used with --check",
    check is none or level is none, "--level can't be used with --check",
    check is none or size is none, "--size can't be used with --check",
    check is none or seed is none, "--seed can't be used with --check"

Options is cli.Cli {
  level as "-l --level", task as "--task", out as "-o --out FOLDER"
}

// A seed that we choose is short enough to copy from a printed page.
const fresh_seeds = 1_000_000

// A sheet isn't even drawn until the key to those very puzzles has been saved.
claim before sheet.draw(_, asked) {
  any answer_key.draw(_, answered) returned key {
    identical(answered, asked) and save(svg: key) returned _
  }
}

// Adds each page's file to `saved`, once it's there.
fn save_pages(lesson: Lesson, puzzles: [Puzzle], folder: Path, edit saved: List<PageFile>) {
  // Printing to a closed pipe ends the program, which would leave the job half done.
  claim never uses Stdout

  io.make_folders(folder)
  key_file = PageFile { folder, name: page_names.for_lesson(lesson, :key) }
  sheet_file = PageFile { folder, name: page_names.for_lesson(lesson, :sheet) }

  // The key comes first, so that a run that fails never leaves a sheet without its answers.
  save(key_file, answer_key.draw(lesson, puzzles), edit saved)
  save(sheet_file, sheet.draw(lesson, puzzles), edit saved)
}

fn save(file: PageFile, svg: Str, edit saved: List<PageFile>) {
  claim if succeeds { io.save(file.path(), svg) returned _ }

  io.save(file.path(), svg)
  saved.push(file)
}

fn make_puzzles(lesson: Lesson, folder: Path) -> u8 {
  var saved = List<PageFile>(), exit_code: u8 = 0
  save_pages(lesson, lesson.puzzles(), folder, edit saved) catch e {
    exit_code = io.report(1, "carpet: {e}")
  }

  for file in saved { Console.print(file.printed_path()) }
  exit_code
}

pub fn main() -> u8 {
  options = cli.read<Options>("carpet", reject_repeats: true) catch e { return cli.report(e) }
  folder = options.out?.path() else "."
  if options.check is some(file) {
    return check_job.run(file.path(), file.setting().path_text(), folder)
  }

  level = options.level else :medium
  lesson = Lesson {
    level,
    size: options.size else level.default_size,
    seed: options.seed else u64(Random.below(fresh_seeds)),
    task: options.task,
  }

  make_puzzles(lesson, folder)
}
