// These tests run the real main on a simulated machine.
import server/scenarios { CommandResult, read_file, run_command }

fn with_tool(scene: fn()) {
  scenarios.run(main, autostart: false, files: [("taken", "a file")], scene)
}

fn saved(path: Str) -> Text { read_file(path) else panic("{path} wasn't saved") }

test "a run saves its pages, and the same seed saves the same ones" with scenarios {
  with_tool(() => {
    expect run_command("--level hard --size 6 --seed 7 --out class/monday") == CommandResult {
      stdout: "class/monday/carpet-hard-6x6-7-key.svg\nclass/monday/carpet-hard-6x6-7-sheet.svg\n",
    }

    expect run_command("--level hard --size 6 --seed 7").exit_code == 0

    first = saved("class/monday/carpet-hard-6x6-7-sheet.svg")
    expect first == saved("carpet-hard-6x6-7-sheet.svg")
    expect first.count("class='swatch'") == 6
    expect first.count("Color it") == 2 and first.count("Mend it") == 1

    key = saved("class/monday/carpet-hard-6x6-7-key.svg")
    expect key == saved("carpet-hard-6x6-7-key.svg")
    expect key.count("class='layer'") == 2 + 2 + 3
  })
}

test "with no options, it makes medium puzzles and prints the seed on the page" with scenarios {
  with_tool(() => {
    path = run_command("").stdout.lines()[1]
    ["./carpet", "medium", "7x7", seed, "sheet.svg"] = path.split('-').list() else panic("{path}")
    expect saved(path.trim_prefix("./")).contains("medium, 7 × 7, seed {seed}<")
  })
}

test "a wrong option exits with 2, and a folder that can't be made with 1" with scenarios {
  with_tool(() => {
    for arguments in ["--size 5", "--size 13", "--level evil", "--seed -1", "stray"] {
      expect run_command(arguments).exit_code == 2
    }

    result = run_command("--level easy --out taken")
    expect result.exit_code == 1 and result.stdout == ""
    expect result.stderr.starts_with("carpet: \"taken\"")
  })
}
