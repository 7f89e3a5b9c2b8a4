// carpet [--level LEVEL] [--size N] [--seed N] [--task TASK] [--out FOLDER]
// carpet --check FILE [--out FOLDER]
import cli
import ./answer_key
import ./check_job
import ./puzzle { Lesson, Level, Task }
import ./puzzle_job
import ./random_swatches { PuzzleSize }
import ./sheet

// Saves a sheet of weaving puzzles and its answer key as SVG, and prints their names. Or
// checks whether a weave of your own holds together.
data Options {
  level: Level?,      // how well the loose layer is hidden (medium by default)
  size: PuzzleSize?,  // threads each way (6, 7 or 8 by default, from easy to hard)
  seed: u64?,         // the same seed gives the same puzzles (random by default)
  task: Task?,        // the task in all three rows (two to color and one to mend by default)
  check: cli.File?,   // check the grid or the loom draft in this file
  out: cli.File?,     // where to save (this folder by default)
}
  where check is none or task is none, "--task can't be used with --check",
    check is none or level is none, "--level can't be used with --check",
    check is none or size is none, "--size can't be used with --check",
    check is none or seed is none, "--seed can't be used with --check"

Options is cli.Cli {
  level as "-l --level", task as "--task", out as "-o --out FOLDER"
}

// A seed that we choose is short enough to copy from a printed page.
const fresh_seeds = 1_000_000

// A sheet isn't even drawn until the key to those very puzzles has been saved. This is here so
// that it covers the whole program.
claim before sheet.draw(_, asked) {
  any answer_key.draw(_, answered) returned key {
    identical(answered, asked) and puzzle_job.save(svg: key) returned _
  }
}

// This is public so that machine.tests can run it.
pub fn main() -> u8 {
  options = cli.read<Options>("carpet", reject_repeats: true) catch e { return cli.report(e) }
  folder = options.out?.path() else "."
  if options.check is some(file) {
    return check_job.run(file.path(), file.setting().path_text(), folder)
  }

  level = options.level else :medium
  lesson = Lesson {
    level,
    size: options.size else level.default_size,
    seed: options.seed else u64(Random.below(fresh_seeds)),
    task: options.task,
  }

  puzzle_job.run(lesson, folder)
}
