// The options: their defaults, and then those that are refused. Each job has its own tests.
import server/scenarios { read_file, run_command, write_file }
import ./grids { as_file, double_cloth }
import ./machine { saved, with_tool }

test "with no options, it makes medium puzzles and prints the seed on the page" with scenarios {
  with_tool(() => {
    path = run_command("").stdout.lines()[1]
    ["./carpet", "medium", "7x7", seed, "sheet.svg"] = path.split('-').list() else panic("{path}")
    expect saved(path.trim_prefix("./")).contains("medium, 7 × 7, seed {seed}<")
  })
}

test "each level has its own default size" with scenarios {
  (level, size) = each(("easy", "6x6"), ("medium", "7x7"), ("hard", "8x8"))
  with_tool(() => {
    expect run_command("--level {level} --seed 1").stdout.contains("carpet-{level}-{size}-1-sheet")
  })
}

test "each run gets a new seed, which makes its page again" with scenarios {
  with_tool(() => {
    path = run_command("--level easy --out first").stdout.lines()[1]
    expect run_command("--level easy --out first").stdout.lines()[1] != path

    seed = path.split('-').list()[3]
    again = run_command("--level easy --seed {seed} --out again").stdout.lines()[1]
    expect saved(again) == saved(path)
  })
}

test "a wrong option exits with 2, and the message says what's wrong" with scenarios {
  (arguments, culprit) = each(
    ("--size 5", "--size"),
    ("--size 13", "--size"),
    ("--level evil", "--level"),
    ("--seed -1", "--seed"),
    ("stray", "operands"),
  )
  with_tool(() => {
    result = run_command(arguments)
    expect result.exit_code == 2 and result.stdout == "" and result.stderr.contains(culprit)
  })
}

test "a wrong task, or one with --check, exits with 2 and saves nothing" with scenarios {
  arguments = each(
    "--seed 3 --task paint",
    "--task Color",
    "--task=",
    "--task",
    "--check plain.txt --task mend",
    "--check plain.txt --seed 1 --task color",
  )
  with_tool(() => {
    write_file("plain.txt", "x.\n.x\n")

    // A run that got as far as saving would exit with 1, since its folder can't be made.
    write_file("taken", "This is a file, so it can't be the folder.")
    result = run_command("--out taken {arguments}")
    expect result.exit_code == 2 and result.stdout == "" and result.stderr.contains("--task")
  })
}

test "a check refuses the puzzles' options, even at their defaults" with scenarios {
  (option, value) = each(("--level", "medium"), ("--size", "7"), ("--seed", "1"))
  with_tool(() => {
    write_file("plain.txt", "x.\n.x\n")
    result = run_command("--check plain.txt {option} {value}")
    expect result.exit_code == 2 and result.stdout == "" and result.stderr.contains(option)
    expect read_file("carpet-check-plain.svg") is none
  })
}

test "an option that's given twice is refused by name, and nothing is saved" with scenarios {
  (arguments, option) = each(
    ("--check one.txt --check two.txt", "--check"),
    ("--check=one.txt --out . --check one.txt", "--check"),
    ("--check two.txt --out class --out .", "--out"),
    ("--check two.txt -o class --out .", "--out"),
    ("--check two.txt --out class -o .", "--out"),
    ("--seed 1 -l hard --level easy", "--level"),
    ("--seed 1 -l easy --level easy", "--level"),
    ("--seed 1 -l easy -leasy", "--level"),
    ("--seed 1 -l easy --size 7 --size 6", "--size"),
    ("--seed 1 -l easy --seed=1", "--seed"),
    ("--seed 1 -l easy --task color --task mend", "--task"),
  )
  with_tool(() => {
    write_file("one.txt", as_file(double_cloth))
    write_file("two.txt", "x.\n.x\n")
    result = run_command(arguments)
    expect result.exit_code == 2 and result.stdout == ""
    expect result.stderr.contains("{option} was given twice")
    for page in ["check-one", "check-two", "easy-6x6-1-key", "easy-6x6-1-mend-key"] {
      expect read_file("carpet-{page}.svg") is none
    }
  })
}
