import system { FakeDisk }
import tasks
import server/scenarios { CommandResult, read_file, run_command, start_command, write_file }
import ./machine { saved, with_tool }

const easy_command = "--level easy --seed 1 --out class"
const easy_key = "class/carpet-easy-6x6-1-key.svg"
const easy_sheet = "class/carpet-easy-6x6-1-sheet.svg"

test "a run saves its pages, and the same seed saves the same ones" with scenarios {
  with_tool(() => {
    expect run_command("--level hard --size 6 --seed 7 --out class/monday") == CommandResult {
      stdout: "class/monday/carpet-hard-6x6-7-key.svg\nclass/monday/carpet-hard-6x6-7-sheet.svg\n",
    }

    expect run_command("--level hard --size 6 --seed 7").exit_code == 0

    first = saved("class/monday/carpet-hard-6x6-7-sheet.svg")
    expect first == saved("carpet-hard-6x6-7-sheet.svg")
    expect first.count("class='swatch'") == 6
    expect first.count("Color it") == 2 and first.count("Mend it") == 1

    key = saved("class/monday/carpet-hard-6x6-7-key.svg")
    expect key == saved("carpet-hard-6x6-7-key.svg")
    expect key.count("class='layer'") == 2 + 2 + 3
  })
}

test "each task has pages of its own, which set it in every row and in the corner" with scenarios {
  with_tool(() => {
    for option in ["", " --task color", " --task mend"] {
      expect run_command(easy_command + option).exit_code == 0
    }

    for (name, corner, to_color) in [
      ("1", "seed 1", 2),
      ("1-color", "seed 1, all to color", 3),
      ("1-mend", "seed 1, all to mend", 0),
    ] {
      sheet = saved("class/carpet-easy-6x6-{name}-sheet.svg")
      key = saved("class/carpet-easy-6x6-{name}-key.svg")
      expect [sheet, key].all(page => page.contains(">easy, 6 × 6, {corner}<"))
      expect sheet.count("Color it") == to_color and sheet.count("Mend it") == 3 - to_color
      expect key.count("to color it<") == to_color and key.count("to mend it<") == 3 - to_color
    }
  })
}

test "a folder that can't be made exits with 1" with scenarios {
  with_tool(() => {
    write_file("taken", "This is a file, so it can't be the folder.")
    result = run_command("--level easy --out taken")
    expect result.exit_code == 1 and result.stdout == ""
    expect result.stderr.starts_with("carpet: \"taken\"")
  })
}

test "if a page can't be saved it exits with 1, and names just the pages that were" with scenarios {
  (blocked, stdout) = each((easy_key, ""), (easy_sheet, "{easy_key}\n"))
  with_tool(() => {
    write_file("{blocked}/inside", "This makes a folder where the page would go.")
    result = run_command(easy_command)
    expect result.exit_code == 1 and result.stdout == stdout
    expect read_file(easy_sheet) is none
  })
}

test "whatever fails, a sheet is never left without its key" with scenarios {
  with_tool(() => {
    var exit_code = -1
    simulate(() => { exit_code = run_command(easy_command).exit_code })

    key = read_file(easy_key)
    sheet = read_file(easy_sheet)
    if sheet is not none { expect key is not none }
    if exit_code == 0 { expect sheet is not none }

    // What was left is whole, and another run finishes the job.
    expect run_command(easy_command).exit_code == 0
    expect key is none or key == saved(easy_key)
    expect sheet is none or sheet == saved(easy_sheet)
  })
}

test "both pages are saved even if nobody reads their names" with scenarios {
  with_tool(() => {
    run = start_command(easy_command)
    run.close_output()
    expect run.wait_for_exit(10s) == 141
    expect read_file(easy_key) is not none
    expect read_file(easy_sheet) is not none
  })
}

test "pages of the same name are replaced, even by two runs at once" with scenarios {
  with_tool(() => {
    for path in [easy_key, easy_sheet] { write_file(path, "old") }
    simulate(only: [], () => {
      expect tasks.map_index(2, _ => run_command(easy_command).exit_code) == [0, 0]
    })

    expect run_command("--level easy --seed 1").exit_code == 0
    for path in [easy_key, easy_sheet] { expect saved(path) == saved(path.trim_prefix("class/")) }
  })
}

// Pages without puzzles are quick to draw, so this reaches many more orders than whole runs do.
test "two saves at once into a new folder both leave whole pages"
    with Fs, Disk, FileInfo, FileControl = FakeDisk.new() {
  lesson = Lesson { level: :easy, size: 6, seed: 1 }
  simulate(only: [], () => {
    counts = tasks.map_index(2, _ => {
      var files = List<PageFile>()
      save_pages(lesson, [], "class", edit files)
      files.size
    })

    expect counts == [2, 2]
  })

  expect io.list_names("class").map(name => "class/{name}") == [easy_key, easy_sheet]
  expect io.read_text(easy_key) == answer_key.draw(lesson, [])
  expect io.read_text(easy_sheet) == sheet.draw(lesson, [])
}
