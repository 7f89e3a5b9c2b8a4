// Makes a lesson's puzzles: saves the key and the sheet, and then prints their paths.
import io
import ./answer_key
import ./page_names { PageFile }
import ./puzzle { Lesson, Puzzle }
import ./sheet

// Returns the exit code.
pub fn run(lesson: Lesson, folder: Path) -> u8 {
  var saved = List<PageFile>(), exit_code: u8 = 0
  save_pages(lesson, lesson.puzzles(), folder, edit saved) catch e {
    exit_code = io.report(1, "carpet: {e}")
  }

  for file in saved { Console.print(file.printed_path()) }
  exit_code
}

// Adds each page's file to `saved`, once it's there.
fn save_pages(lesson: Lesson, puzzles: [Puzzle], folder: Path, edit saved: List<PageFile>) {
  // Printing to a closed pipe ends the program, which would leave the job half done.
  claim never uses Stdout

  io.make_folders(folder)
  key_file = PageFile { folder, name: page_names.for_lesson(lesson, :key) }
  sheet_file = PageFile { folder, name: page_names.for_lesson(lesson, :sheet) }

  // The key comes first, so that a run that fails never leaves a sheet without its answers.
  save(key_file, answer_key.draw(lesson, puzzles), edit saved)
  save(sheet_file, sheet.draw(lesson, puzzles), edit saved)
}

// This is public only for the claim in main.stet.
pub fn save(file: PageFile, svg: Str, edit saved: List<PageFile>) {
  claim if succeeds { io.save(file.path(), svg) returned _ }

  io.save(file.path(), svg)
  saved.push(file)
}
