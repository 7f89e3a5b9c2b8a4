import tasks
import server/scenarios { CommandResult, read_file, run_command, start_command, write_file }
import ./grids { as_file, double_cloth }
import ./machine { saved, with_tool }

const double_cloth_report = """
  4 warps, 4 wefts: lifts apart
  layer 1: A C 1 3
  layer 2: B D 2 4
  repairs: A2 A4 B1 B3 C2 C4 D1 D3
  threading: 1 2 3 4
  tie-up: 1 1+2+3 3 1+3+4
  treadling: 1 2 3 4
  """

test "a weave that holds gets just its verdict and its draft" with scenarios {
  with_tool(() => {
    write_file("twill.txt", "xx..xx\n.xx..x\n..xx..\nx..xx.\n")
    expect run_command("--check twill.txt") == CommandResult {
      stdout: """
        6 warps, 4 wefts: holds together
        threading: 1 2 3 4 1 2
        tie-up: 1+2 2+3 3+4 1+4
        treadling: 1 2 3 4
        ./carpet-check-twill.svg

        """,
    }
  })
}

test "a draft that lifts apart gets its layers, its repairs and a plainer draft" with scenarios {
  with_tool(() => {
    write_file(
      "drafts/double.v2.txt",
      "threading: 4 3 2 1\ntie-up: 4 2 3 1 2+4 8\ntreadling: 1 3+5 2 5+4\n",
    )
    expect run_command("--check drafts/double.v2.txt --out class/") == CommandResult {
      stdout: "{double_cloth_report}\nclass/carpet-check-drafts-double.v2.svg\n",
    }
  })
}

test "13 is shaft 13 if a warp is on it" with scenarios {
  with_tool(() => {
    write_file("wide.txt", "threading: 13 24 13 24\n\ntie-up: 13 9+24\n\ntreadling: 1 2 1 2\n")
    expect run_command("--check ./wide.txt") == CommandResult {
      stdout: """
        4 warps, 4 wefts: holds together
        threading: 1 2 1 2
        tie-up: 1 2
        treadling: 1 2 1 2
        ./carpet-check-wide.svg

        """,
    }
  })
}

test "a draft may have a byte-order mark, spaces around a plus, and a shaft twice" with scenarios {
  with_tool(() => {
    write_file("spaced.txt", "\u{feff}threading: 1 2 3\ntie-up: 1 + 3 2+2 -\ntreadling: 1 2 3\n")
    expect run_command("--check spaced.txt") == CommandResult {
      stdout: """
        3 warps, 3 wefts: lifts apart
        layer 1: 3
        layer 2: A B C 1 2
        repairs: A3 B3 C3
        threading: 1 2 1
        tie-up: 1 2 -
        treadling: 1 2 3
        ./carpet-check-spaced.svg

        """,
    }
  })
}

test "a line of spaces after a grid with no dot isn't a weft" with scenarios {
  with_tool(() => {
    write_file("anna/weave.txt", "xxx\nxxx\n  \n")
    expect run_command("--check anna/./weave.txt") == CommandResult {
      stdout: """
        3 warps, 2 wefts: lifts apart
        layer 1: A
        layer 2: B
        layer 3: C
        layer 4: 1
        layer 5: 2
        repairs: none
        threading: 1 1 1
        tie-up: 1
        treadling: 1 1
        ./carpet-check-weave.svg

        """,
    }
  })
}

test "a check's page lists the stray threads, and its report doesn't" with scenarios {
  with_tool(() => {
    write_file("strays.txt", "xx..xxx.xx..\n.xx.xxx..xx.\n.xxxx.xx.xxx\nxx.xx.xxxx.x\n".repeat(2))
    expect run_command("--check strays.txt") == CommandResult {
      stdout: """
        12 warps, 8 wefts: lifts apart
        layer 1: B
        layer 2: E
        layer 3: G
        layer 4: J
        layer 5: A C D F H I K L 1 2 3 4 5 6 7 8
        repairs: none
        threading: 1 2 3 4 2 5 2 4 1 2 3 4
        tie-up: 1+2+5 2+3+5 2+3+4 1+2+4
        treadling: 1 2 3 4 1 2 3 4
        ./carpet-check-strays.svg

        """,
    }

    after_heading = saved("carpet-check-strays.svg").cut_text(">Stray threads</text>\n").1
    expect after_heading is some(rest) and rest.lines()[0].ends_with(">B E G J</text>")
  })
}

test "a bad file exits with 2, and the message names it and the line at fault" with scenarios {
  (contents, message) = each(
    ("x.x.\n\n.x.x\nx.x\n", "line 3: a file holds one grid, with no blank lines inside it"),
    ("\nx.x.\n.x.x\nx.x\n", "line 4: this row isn't as long as the first"),
    (
      "threading: 1 2 1 2\ntie-up: 1 2\ntreadling: 1 2 3 2\n",
      "line 3: this uses a treadle that the tie-up lacks",
    ),
    ("x.x.\n", "a weave has 2 to 24 wefts"),
    ("x.\n.x\n".repeat(12) + "x.\n", "line 25: a weave has 2 to 24 wefts"),
    (
      as_file(double_cloth) + "\nx.x.\n.x.x\n",
      "line 6: a file holds one grid, with no blank lines inside it",
    ),
    (
      "x x \n x x\nx x \n x x\n",
      "line 1: write . where the weft is on top, and not a space or a tab",
    ),
    (
      "threading: 1 2 3 4\ntie-up: 13 24\ntreadling: 1 2 1 2\n",
      "line 2: this names a shaft above 9 that has no warp; shafts are joined by +, as in 1+3",
    ),
  )
  with_tool(() => {
    write_file("slip.txt", contents)
    expect run_command("--check slip.txt")
      == CommandResult { exit_code: 2, stderr: "carpet: slip.txt: {message}\n" }
    expect read_file("carpet-check-slip.svg") is none
  })
}

test "a file that can't be read exits with 1" with scenarios {
  file = each("missing.txt", "drafts")
  with_tool(() => {
    write_file("drafts/plain.txt", "x.\n.x\n")
    result = run_command("--check {file}")
    expect result.exit_code == 1 and result.stdout == "" and result.stderr.contains(file)
  })
}

test "two students' files of the same name each get a page" with scenarios {
  with_tool(() => {
    write_file("anna/weave.txt", "\nx . x .\n. x . x\n\n\n")
    write_file("ben/weave.txt", as_file(double_cloth))
    expect run_command("--check anna/weave.txt --out class") == CommandResult {
      stdout: """
        4 warps, 2 wefts: holds together
        threading: 1 2 1 2
        tie-up: 1 2
        treadling: 1 2
        class/carpet-check-anna-weave.svg

        """,
    }

    expect run_command("--check ben/weave.txt --out class")
      == CommandResult { stdout: "{double_cloth_report}\nclass/carpet-check-ben-weave.svg\n" }

    for (name, verdict) in [("anna-weave", "holds together"), ("ben-weave", "lifts apart")] {
      page = saved("class/carpet-check-{name}.svg")
      expect page.contains(">{name}</text>") and page.contains("wefts: {verdict}</text>")
    }
  })
}

table HandIn | file: Str              | page_name: Str {
  no_folder  | "weave.txt"            | "weave"
  anna       | "anna/weave.txt"       | "anna-weave"
  anna_twill | "anna/twill.txt"       | "anna-twill"
  ben        | "ben/weave.txt"        | "ben-weave"
  cleo       | "week1/cleo/weave.txt" | "cleo-weave"
}

// Weaves of different widths have different pages.
fn plain_weave(pairs: Int) -> Text { "{"x.".repeat(pairs)}\n{".x".repeat(pairs)}\n" }

fn expect_own_page(hand_in: HandIn) {
  findings = Findings(weave_file.read(saved(hand_in.file)))
  expect saved("class/carpet-check-{hand_in.page_name}.svg")
    == check_page.draw(hand_in.page_name, findings)
}

type HandIns = List<HandIn> where it.size <= 6

test "after any checks, each file has a page with its own name and its latest weave" (
  hand_ins: HandIns,
) with scenarios {
  with_tool(() => {
    for index, hand_in in hand_ins {
      write_file(hand_in.file, plain_weave(index + 1))
      expect run_command("--check {hand_in.file} --out class").exit_code == 0
    }

    for hand_in in hand_ins { expect_own_page(hand_in) }
  })
}

test "files that are checked at once each keep their page" with scenarios {
  with_tool(() => {
    for index, hand_in in HandIn.all { write_file(hand_in.file, plain_weave(index + 1)) }
    simulate(only: [], () => {
      codes = tasks.map_index(HandIn.all.size, index => {
        run_command("--check {HandIn.all[index].file} --out class").exit_code
      })

      expect codes.all(code => code == 0)
    })

    for hand_in in HandIn.all { expect_own_page(hand_in) }
  })
}

const check_command = "--check free.txt --out class"
const free_page = "class/carpet-check-free.svg"

fn with_free_weave(scene: fn()) {
  with_tool(() => {
    write_file("free.txt", "x.xx\nxxx.\n")
    scene()
  })
}

test "if its page can't be saved, a check exits with 1 and prints no report" with scenarios {
  with_free_weave(() => {
    write_file(each("class", "{free_page}/inside"), "This is in the way.")
    result = run_command(check_command)
    expect result.exit_code == 1 and result.stdout == "" and result.stderr.contains("class")
  })
}

test "whatever fails, a report is never printed without its whole page" with scenarios {
  with_free_weave(() => {
    var result = CommandResult {}
    simulate(() => { result = run_command(check_command) })

    page = read_file(free_page)
    if result.exit_code == 0 or result.stdout != "" { expect page is not none }
    expect run_command(check_command).exit_code == 0
    expect page is none or page == saved(free_page)
  })
}

test "the page is saved even if nobody reads the report" with scenarios {
  with_free_weave(() => {
    run = start_command(check_command)
    run.close_output()
    expect run.wait_for_exit(10s) == 141
    expect read_file(free_page) is not none
  })
}
