// Checks a student's file: saves a page about its weave, and then prints the report.
import io
import ./check_page
import ./findings { Findings }
import ./page_names { PageFile }
import ./report
import ./weave_file

// Returns the exit code.
pub fn run(file: Path, typed_path: Str, folder: Path) -> u8 {
  // Nothing is printed until the page is saved, and the report is of the findings on that page.
  claim before Console.print(_) { io.save returned _ }
  claim before report.lines(reported) { save_page(findings: reported) returned _ }

  // Nothing is saved, and no folder is made, for a file that's refused.
  claim before save_page(_, _, _) { weave_file.read returned _ }

  contents = io.read(file) catch e { return io.report(1, "carpet: {e}") }
  swatch = weave_file.read(contents) catch e { return io.report(2, "carpet: {file}: {e}") }
  findings = Findings(swatch)
  page = save_page(page_names.weave_name(typed_path), findings, folder) catch e {
    return io.report(1, "carpet: {e}")
  }

  for line in report.lines(findings) { Console.print(line) }
  Console.print(page.printed_path())
  0
}

fn save_page(weave_name: Str, findings: Findings, folder: Path) -> PageFile {
  file = PageFile { folder, name: page_names.for_check(weave_name) }
  io.make_folders(folder)
  io.save(file.path(), check_page.draw(weave_name, findings))
  file
}
