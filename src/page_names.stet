// What each page's file is called, and how its path is printed.
import system
import ./puzzle { Lesson }

pub type LessonPage = key | sheet

// The name has all that decides the puzzles, so a run never replaces a page of other puzzles.
pub fn for_lesson(lesson: Lesson, page: LessonPage) -> Text {
  ending = if lesson.task is some(task) { "{task.name}-{page.name}" } else { page.name }
  "carpet-{lesson.level.name}-{lesson.size}x{lesson.size}-{lesson.seed}-{ending}.svg"
}

// Pages for one task never replace those for the other, or those for none.
pub proof fn tasks_share_no_name(
  one: Lesson,
  other: Lesson,
  page: LessonPage,
  other_page: LessonPage,
) {
  require one.task != other.task

  claim for_lesson(one, page) != for_lesson(other, other_page)
}

pub fn for_check(weave_name: Str) -> Text { "carpet-check-{weave_name}.svg" }

// The longest file name that a disk takes.
const max_file_name_bytes = 255

fn fits_on_disk(file_name: Str) -> Bool {
  system.raw_name_bytes(file_name).size <= max_file_name_bytes
}

// Returns a file's last folder, a hyphen, and its name without its last extension. This takes the
// path as it was typed, since a Path's text leaves out a folder that is `.`.
pub fn weave_name(typed_path: Str) -> Text {
  parts = typed_path.split('/').filter(part => not part.is_empty())
  file = parts.last() else panic("a file that was read has a name")
  before_dot = file.cut_last('.').0
  stem = if before_dot.is_empty() { file } else { before_dot }

  var folder: Text = parts.get(parts.size - 2) else return stem
  if folder is "." | ".." { return stem }

  // A folder that's too long is cut short, or the page couldn't be saved.
  while not folder.is_empty() {
    name = "{folder}-{stem}"
    if fits_on_disk(for_check(name)) { return name }
    _ = folder.pop()
  }

  stem
}

// Where a page is saved.
pub data PageFile { folder: Path, name: Text }

pub fn PageFile.path(self) -> Path { "{@folder}/{@name}" }

// One slash follows the folder, even if the teacher ended it with several, or with `/.`.
pub fn PageFile.printed_path(self) -> Text {
  var folder = @folder.display()
  while folder.ends_with("/") or folder.ends_with("/.") { _ = folder.pop() }
  "{folder}/{@name}"
}
