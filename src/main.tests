// These tests run the real main on a simulated machine.
import system { FakeDisk }
import tasks
import server/scenarios { CommandResult, read_file, run_command, start_command, write_file }
import ./grids { as_file, double_cloth }
import ./machine { saved, with_tool }

test "a run saves its pages, and the same seed saves the same ones" with scenarios {
  with_tool(() => {
    expect run_command("--level hard --size 6 --seed 7 --out class/monday") == CommandResult {
      stdout: "class/monday/carpet-hard-6x6-7-key.svg\nclass/monday/carpet-hard-6x6-7-sheet.svg\n",
    }

    expect run_command("--level hard --size 6 --seed 7").exit_code == 0

    first = saved("class/monday/carpet-hard-6x6-7-sheet.svg")
    expect first == saved("carpet-hard-6x6-7-sheet.svg")
    expect first.count("class='swatch'") == 6
    expect first.count("Color it") == 2 and first.count("Mend it") == 1

    key = saved("class/monday/carpet-hard-6x6-7-key.svg")
    expect key == saved("carpet-hard-6x6-7-key.svg")
    expect key.count("class='layer'") == 2 + 2 + 3
  })
}

test "with no options, it makes medium puzzles and prints the seed on the page" with scenarios {
  with_tool(() => {
    path = run_command("").stdout.lines()[1]
    ["./carpet", "medium", "7x7", seed, "sheet.svg"] = path.split('-').list() else panic("{path}")
    expect saved(path.trim_prefix("./")).contains("medium, 7 × 7, seed {seed}<")
  })
}

test "a wrong option exits with 2, and a folder that can't be made with 1" with scenarios {
  with_tool(() => {
    for arguments in ["--size 5", "--size 13", "--level evil", "--seed -1", "stray"] {
      expect run_command(arguments).exit_code == 2
    }

    write_file("taken", "This is a file, so it can't be the folder.")
    result = run_command("--level easy --out taken")
    expect result.exit_code == 1 and result.stdout == ""
    expect result.stderr.starts_with("carpet: \"taken\"")
  })
}

test "one slash follows the folder" with scenarios {
  (out, folder) = each(("a/", "a"), ("a//", "a"), ("a/b/", "a/b"), ("./", "."), ("a/.", "a"))
  with_tool(() => {
    expect run_command("--level easy --seed 1 --out {out}").stdout
      == "{folder}/carpet-easy-6x6-1-key.svg\n{folder}/carpet-easy-6x6-1-sheet.svg\n"
  })
}

const easy_command = "--level easy --seed 1 --out class"
const easy_key = "class/carpet-easy-6x6-1-key.svg"
const easy_sheet = "class/carpet-easy-6x6-1-sheet.svg"

test "whatever fails, a sheet is never left without its key" with scenarios {
  with_tool(() => {
    var exit_code = -1
    simulate(() => { exit_code = run_command(easy_command).exit_code })

    key = read_file(easy_key)
    sheet = read_file(easy_sheet)
    if sheet is not none { expect key is not none }
    if exit_code == 0 { expect sheet is not none }

    // What was left is whole, and another run finishes the job.
    expect run_command(easy_command).exit_code == 0
    expect key is none or key == saved(easy_key)
    expect sheet is none or sheet == saved(easy_sheet)
  })
}

test "if a page can't be saved it exits with 1, and names just the pages that were" with scenarios {
  (blocked, stdout) = each((easy_key, ""), (easy_sheet, "{easy_key}\n"))
  with_tool(() => {
    write_file("{blocked}/inside", "This makes a folder where the page would go.")
    result = run_command(easy_command)
    expect result.exit_code == 1 and result.stdout == stdout
    expect read_file(easy_sheet) is none
  })
}

test "both pages are saved even if nobody reads their names" with scenarios {
  with_tool(() => {
    run = start_command(easy_command)
    run.close_output()
    expect run.wait_for_exit(10s) == 141
    expect read_file(easy_key) is not none
    expect read_file(easy_sheet) is not none
  })
}

test "pages of the same name are replaced, even by two runs at once" with scenarios {
  with_tool(() => {
    for path in [easy_key, easy_sheet] { write_file(path, "old") }
    simulate(only: [], () => {
      expect tasks.map_index(2, _ => run_command(easy_command).exit_code) == [0, 0]
    })

    expect run_command("--level easy --seed 1").exit_code == 0
    for path in [easy_key, easy_sheet] { expect saved(path) == saved(path.trim_prefix("class/")) }
  })
}

// Pages without puzzles are quick to draw, so this reaches many more orders than whole runs do.
test "two saves at once into a new folder both leave whole pages"
    with Fs, Disk, FileInfo, FileControl = FakeDisk.new() {
  lesson = Lesson { level: :easy, size: 6, seed: 1 }
  simulate(only: [], () => {
    counts = tasks.map_index(2, _ => {
      var files = List<PageFile>()
      save_pages(lesson, [], "class", edit files)
      files.size
    })

    expect counts == [2, 2]
  })

  expect io.list_names("class").map(name => "class/{name}") == [easy_key, easy_sheet]
  expect io.read_text(easy_key) == answer_key.draw(lesson, [])
  expect io.read_text(easy_sheet) == sheet.draw(lesson, [])
}

test "each level has its own default size" with scenarios {
  (level, size) = each(("easy", "6x6"), ("medium", "7x7"), ("hard", "8x8"))
  with_tool(() => {
    expect run_command("--level {level} --seed 1").stdout.contains("carpet-{level}-{size}-1-sheet")
  })
}

test "each run gets a new seed, which makes its page again" with scenarios {
  with_tool(() => {
    path = run_command("--level easy --out first").stdout.lines()[1]
    expect run_command("--level easy --out first").stdout.lines()[1] != path

    seed = path.split('-').list()[3]
    again = run_command("--level easy --seed {seed} --out again").stdout.lines()[1]
    expect saved(again) == saved(path)
  })
}

test "a task follows the seed in both files' names" with scenarios {
  (arguments, stem) = each(
    ("--seed 3 --task mend", "./carpet-medium-7x7-3-mend"),
    ("--task color --seed 3", "./carpet-medium-7x7-3-color"),
    ("--seed 3", "./carpet-medium-7x7-3"),
    ("--level easy --size 9 --seed 12 --task color --out week1/", "week1/carpet-easy-9x9-12-color"),
    ("--level hard --size 12 --seed 7 --task mend", "./carpet-hard-12x12-7-mend"),
  )
  with_tool(() => {
    expect run_command(arguments) == CommandResult { stdout: "{stem}-key.svg\n{stem}-sheet.svg\n" }
  })
}

test "each task has pages of its own, which set it in every row and in the corner" with scenarios {
  with_tool(() => {
    for option in ["", " --task color", " --task mend"] {
      expect run_command(easy_command + option).exit_code == 0
    }

    for (name, corner, to_color) in [
      ("1", "seed 1", 2),
      ("1-color", "seed 1, all to color", 3),
      ("1-mend", "seed 1, all to mend", 0),
    ] {
      sheet = saved("class/carpet-easy-6x6-{name}-sheet.svg")
      key = saved("class/carpet-easy-6x6-{name}-key.svg")
      expect [sheet, key].all(page => page.contains(">easy, 6 × 6, {corner}<"))
      expect sheet.count("Color it") == to_color and sheet.count("Mend it") == 3 - to_color
      expect key.count("to color it<") == to_color and key.count("to mend it<") == 3 - to_color
    }
  })
}

test "a wrong task, or one with --check, exits with 2 and saves nothing" with scenarios {
  arguments = each(
    "--seed 3 --task paint",
    "--task Color",
    "--task=",
    "--task",
    "--check plain.txt --task mend",
    "--check plain.txt --seed 1 --task color",
  )
  with_tool(() => {
    write_file("plain.txt", "x.\n.x\n")

    // A run that got as far as saving would exit with 1, since its folder can't be made.
    write_file("taken", "This is a file, so it can't be the folder.")
    result = run_command("--out taken {arguments}")
    expect result.exit_code == 2 and result.stdout == "" and result.stderr.contains("--task")
  })
}

test "a check refuses the puzzles' options, even at their defaults" with scenarios {
  (option, value) = each(("--level", "medium"), ("--size", "7"), ("--seed", "1"))
  with_tool(() => {
    write_file("plain.txt", "x.\n.x\n")
    result = run_command("--check plain.txt {option} {value}")
    expect result.exit_code == 2 and result.stdout == "" and result.stderr.contains(option)
    expect read_file("carpet-check-plain.svg") is none
  })
}

test "an option that's given twice is refused by name, and nothing is saved" with scenarios {
  (arguments, option) = each(
    ("--check one.txt --check two.txt", "--check"),
    ("--check=one.txt --out . --check one.txt", "--check"),
    ("--check two.txt --out class --out .", "--out"),
    ("--check two.txt -o class --out .", "--out"),
    ("--check two.txt --out class -o .", "--out"),
    ("--seed 1 -l hard --level easy", "--level"),
    ("--seed 1 -l easy -leasy", "--level"),
    ("--seed 1 -l easy --size 7 --size 6", "--size"),
    ("--seed 1 -l easy --seed=1", "--seed"),
    ("--seed 1 -l easy --task color --task mend", "--task"),
  )
  with_tool(() => {
    write_file("one.txt", as_file(double_cloth))
    write_file("two.txt", "x.\n.x\n")
    result = run_command(arguments)
    expect result.exit_code == 2 and result.stdout == ""
    expect result.stderr.contains("{option} was given twice")
    for page in ["check-one", "check-two", "easy-6x6-1-key", "easy-6x6-1-mend-key"] {
      expect read_file("carpet-{page}.svg") is none
    }
  })
}

test "a page is named for its last folder and its file, without the last extension" with scenarios {
  (file, name) = each(
    ("free", "free"),
    ("term.2/free", "term.2-free"),
    ("a/b/double.v2.txt", "b-double.v2"),
    ("plain.", "plain"),
    (".plain", ".plain"),
    (".plain.txt", ".plain"),
    ("Zoë.txt", "Zoë"),
  )
  with_tool(() => {
    write_file(file, "x.\n.x\n")
    expect run_command("--check {file}").stdout.ends_with("\n./carpet-check-{name}.svg\n")
    expect saved("carpet-check-{name}.svg").contains(">{name}</text>")
  })
}

test "only the last folder as it's typed counts, and not if it's . or .." with scenarios {
  (file, name) = each(
    ("week1/cleo/solid.txt", "cleo-solid"),
    ("./week1/cleo//solid.txt", "cleo-solid"),
    ("week1/./cleo/solid.txt", "cleo-solid"),
    ("week1/cleo/./solid.txt", "solid"),
    ("week1/cleo/../solid.txt", "solid"),
  )
  with_tool(() => {
    for folder in ["week1", "week1/cleo"] { write_file("{folder}/solid.txt", "xx\r\nxx\r\n") }
    expect run_command("--check {file}") == CommandResult {
      stdout: """
        2 warps, 2 wefts: lifts apart
        layer 1: A
        layer 2: B
        layer 3: 1
        layer 4: 2
        repairs: none
        threading: 1 1
        tie-up: 1
        treadling: 1 1
        ./carpet-check-{name}.svg

        """,
    }
  })
}
