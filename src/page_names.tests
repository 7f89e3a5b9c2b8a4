import server/scenarios { CommandResult, run_command, write_file }
import ./machine { saved, with_tool }

test "a task follows the seed in both files' names" with scenarios {
  (arguments, stem) = each(
    ("--seed 3 --task mend", "./carpet-medium-7x7-3-mend"),
    ("--task color --seed 3", "./carpet-medium-7x7-3-color"),
    ("--seed 3", "./carpet-medium-7x7-3"),
    ("--level easy --size 9 --seed 12 --task color --out week1/", "week1/carpet-easy-9x9-12-color"),
    ("--level hard --size 12 --seed 7 --task mend", "./carpet-hard-12x12-7-mend"),
    (
      "-l hard --task color --seed 18446744073709551615 -o term/week2",
      "term/week2/carpet-hard-8x8-18446744073709551615-color",
    ),
  )
  with_tool(() => {
    expect run_command(arguments) == CommandResult { stdout: "{stem}-key.svg\n{stem}-sheet.svg\n" }
  })
}

test "a page is named for its last folder and its file, without the last extension" with scenarios {
  (file, name) = each(
    ("free", "free"),
    ("term.2/free", "term.2-free"),
    ("a/b/double.v2.txt", "b-double.v2"),
    ("plain.", "plain"),
    (".plain", ".plain"),
    (".plain.txt", ".plain"),
    ("Zoë.txt", "Zoë"),
  )
  with_tool(() => {
    write_file(file, "x.\n.x\n")
    expect run_command("--check {file}").stdout.ends_with("\n./carpet-check-{name}.svg\n")
    expect saved("carpet-check-{name}.svg").contains(">{name}</text>")
  })
}

test "only the last folder as it's typed counts, and not if it's . or .." with scenarios {
  (file, name) = each(
    ("week1/cleo/solid.txt", "cleo-solid"),
    ("./week1/cleo//solid.txt", "cleo-solid"),
    ("week1/./cleo/solid.txt", "cleo-solid"),
    ("week1/cleo/./solid.txt", "solid"),
    ("week1/cleo/../solid.txt", "solid"),
  )
  with_tool(() => {
    for folder in ["week1", "week1/cleo"] { write_file("{folder}/solid.txt", "xx\r\nxx\r\n") }
    expect run_command("--check {file}") == CommandResult {
      stdout: """
        2 warps, 2 wefts: lifts apart
        layer 1: A
        layer 2: B
        layer 3: 1
        layer 4: 2
        repairs: none
        threading: 1 1
        tie-up: 1
        treadling: 1 1
        ./carpet-check-{name}.svg

        """,
    }
  })
}

expect weave_name("/weave.txt") == "weave"
expect weave_name("/.anna/.weave") == ".anna-.weave"

test "a folder is cut short only as far as the page's name needs" {
  (room, start) = each((5, "Zoë-"), (4, "Zo-"), (3, "Zo-"), (2, "Z-"), (1, ""), (0, ""))
  stem = "w".repeat(255 - "carpet-check-.svg".size - room)
  expect weave_name("Zoë/{stem}.txt") == start + stem

  // A byte that isn't UTF-8 takes one byte on the disk.
  folder = system.decode_file_name([0xeb; 232])
  expect weave_name("{folder}/weave.txt") == "{folder}-weave"
}

test "a check whose folder is cut short still gets its report and its page" with scenarios {
  file = "f".repeat(240) + "/weave.txt"
  page = "carpet-check-{"f".repeat(232)}-weave.svg"
  with_tool(() => {
    write_file(file, "x.\nxx\n")
    expect run_command("--check {file}") == CommandResult {
      stdout: """
        2 warps, 2 wefts: lifts apart
        layer 1: A
        layer 2: 1
        layer 3: B
        layer 4: 2
        repairs: A2
        threading: 1 2
        tie-up: 1 1+2
        treadling: 1 2
        ./{page}

        """,
    }

    expect saved(page).contains(">2 warps, 2 wefts: lifts apart<")
  })
}

test "one slash follows the folder" with scenarios {
  (out, folder) = each(("a/", "a"), ("a//", "a"), ("a/b/", "a/b"), ("./", "."), ("a/.", "a"))
  with_tool(() => {
    expect run_command("--level easy --seed 1 --out {out}").stdout
      == "{folder}/carpet-easy-6x6-1-key.svg\n{folder}/carpet-easy-6x6-1-sheet.svg\n"
  })
}

expect PageFile { folder: "/", name: "page.svg" }.printed_path() == "/page.svg"
