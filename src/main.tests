// These tests run the real main on a simulated machine.
import server/scenarios { CommandResult, read_file, run_command, write_file }
import ./grids { as_file, double_cloth }
import ./machine { saved, with_tool }

test "with no options, it makes medium puzzles and prints the seed on the page" with scenarios {
  with_tool(() => {
    path = run_command("").stdout.lines()[1]
    ["./carpet", "medium", "7x7", seed, "sheet.svg"] = path.split('-').list() else panic("{path}")
    expect saved(path.trim_prefix("./")).contains("medium, 7 × 7, seed {seed}<")
  })
}

test "a wrong option exits with 2" with scenarios {
  with_tool(() => {
    for arguments in ["--size 5", "--size 13", "--level evil", "--seed -1", "stray"] {
      expect run_command(arguments).exit_code == 2
    }
  })
}

test "one slash follows the folder" with scenarios {
  (out, folder) = each(("a/", "a"), ("a//", "a"), ("a/b/", "a/b"), ("./", "."), ("a/.", "a"))
  with_tool(() => {
    expect run_command("--level easy --seed 1 --out {out}").stdout
      == "{folder}/carpet-easy-6x6-1-key.svg\n{folder}/carpet-easy-6x6-1-sheet.svg\n"
  })
}

test "each level has its own default size" with scenarios {
  (level, size) = each(("easy", "6x6"), ("medium", "7x7"), ("hard", "8x8"))
  with_tool(() => {
    expect run_command("--level {level} --seed 1").stdout.contains("carpet-{level}-{size}-1-sheet")
  })
}

test "each run gets a new seed, which makes its page again" with scenarios {
  with_tool(() => {
    path = run_command("--level easy --out first").stdout.lines()[1]
    expect run_command("--level easy --out first").stdout.lines()[1] != path

    seed = path.split('-').list()[3]
    again = run_command("--level easy --seed {seed} --out again").stdout.lines()[1]
    expect saved(again) == saved(path)
  })
}

test "a task follows the seed in both files' names" with scenarios {
  (arguments, stem) = each(
    ("--seed 3 --task mend", "./carpet-medium-7x7-3-mend"),
    ("--task color --seed 3", "./carpet-medium-7x7-3-color"),
    ("--seed 3", "./carpet-medium-7x7-3"),
    ("--level easy --size 9 --seed 12 --task color --out week1/", "week1/carpet-easy-9x9-12-color"),
    ("--level hard --size 12 --seed 7 --task mend", "./carpet-hard-12x12-7-mend"),
  )
  with_tool(() => {
    expect run_command(arguments) == CommandResult { stdout: "{stem}-key.svg\n{stem}-sheet.svg\n" }
  })
}

test "a wrong task, or one with --check, exits with 2 and saves nothing" with scenarios {
  arguments = each(
    "--seed 3 --task paint",
    "--task Color",
    "--task=",
    "--task",
    "--check plain.txt --task mend",
    "--check plain.txt --seed 1 --task color",
  )
  with_tool(() => {
    write_file("plain.txt", "x.\n.x\n")

    // A run that got as far as saving would exit with 1, since its folder can't be made.
    write_file("taken", "This is a file, so it can't be the folder.")
    result = run_command("--out taken {arguments}")
    expect result.exit_code == 2 and result.stdout == "" and result.stderr.contains("--task")
  })
}

test "a check refuses the puzzles' options, even at their defaults" with scenarios {
  (option, value) = each(("--level", "medium"), ("--size", "7"), ("--seed", "1"))
  with_tool(() => {
    write_file("plain.txt", "x.\n.x\n")
    result = run_command("--check plain.txt {option} {value}")
    expect result.exit_code == 2 and result.stdout == "" and result.stderr.contains(option)
    expect read_file("carpet-check-plain.svg") is none
  })
}

test "an option that's given twice is refused by name, and nothing is saved" with scenarios {
  (arguments, option) = each(
    ("--check one.txt --check two.txt", "--check"),
    ("--check=one.txt --out . --check one.txt", "--check"),
    ("--check two.txt --out class --out .", "--out"),
    ("--check two.txt -o class --out .", "--out"),
    ("--check two.txt --out class -o .", "--out"),
    ("--seed 1 -l hard --level easy", "--level"),
    ("--seed 1 -l easy -leasy", "--level"),
    ("--seed 1 -l easy --size 7 --size 6", "--size"),
    ("--seed 1 -l easy --seed=1", "--seed"),
    ("--seed 1 -l easy --task color --task mend", "--task"),
  )
  with_tool(() => {
    write_file("one.txt", as_file(double_cloth))
    write_file("two.txt", "x.\n.x\n")
    result = run_command(arguments)
    expect result.exit_code == 2 and result.stdout == ""
    expect result.stderr.contains("{option} was given twice")
    for page in ["check-one", "check-two", "easy-6x6-1-key", "easy-6x6-1-mend-key"] {
      expect read_file("carpet-{page}.svg") is none
    }
  })
}

test "a page is named for its last folder and its file, without the last extension" with scenarios {
  (file, name) = each(
    ("free", "free"),
    ("term.2/free", "term.2-free"),
    ("a/b/double.v2.txt", "b-double.v2"),
    ("plain.", "plain"),
    (".plain", ".plain"),
    (".plain.txt", ".plain"),
    ("Zoë.txt", "Zoë"),
  )
  with_tool(() => {
    write_file(file, "x.\n.x\n")
    expect run_command("--check {file}").stdout.ends_with("\n./carpet-check-{name}.svg\n")
    expect saved("carpet-check-{name}.svg").contains(">{name}</text>")
  })
}

test "only the last folder as it's typed counts, and not if it's . or .." with scenarios {
  (file, name) = each(
    ("week1/cleo/solid.txt", "cleo-solid"),
    ("./week1/cleo//solid.txt", "cleo-solid"),
    ("week1/./cleo/solid.txt", "cleo-solid"),
    ("week1/cleo/./solid.txt", "solid"),
    ("week1/cleo/../solid.txt", "solid"),
  )
  with_tool(() => {
    for folder in ["week1", "week1/cleo"] { write_file("{folder}/solid.txt", "xx\r\nxx\r\n") }
    expect run_command("--check {file}") == CommandResult {
      stdout: """
        2 warps, 2 wefts: lifts apart
        layer 1: A
        layer 2: B
        layer 3: 1
        layer 4: 2
        repairs: none
        threading: 1 1
        tie-up: 1
        treadling: 1 1
        ./carpet-check-{name}.svg

        """,
    }
  })
}
