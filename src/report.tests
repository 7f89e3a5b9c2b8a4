import ./weave_file

fn report_on(contents: Str) -> Text { lines(Findings(weave_file.read(contents))).join("\n") }

test "of two free warps the earlier letter goes first, and nothing mends them" {
  expect report_on("\r\nx.xx \r\nxxx.\r\n\r\n") == """
    4 warps, 2 wefts: lifts apart
    layer 1: A
    layer 2: C
    layer 3: B D 1 2
    repairs: none
    threading: 1 2 1 3
    tie-up: 1+3 1+2
    treadling: 1 2
    """
}

test "a free weft can be the top layer, and is mended only against the bottom one" {
  expect report_on("x.xx\n.xxx\n...x\n..x.\n....\n") == """
    4 warps, 5 wefts: lifts apart
    layer 1: 5
    layer 2: C D 3 4
    layer 3: A B 1 2
    repairs: A5 B5
    threading: 1 2 3 4
    tie-up: 1+3+4 2+3+4 4 3 -
    treadling: 1 2 3 4 5
    """
}

test "the largest triple cloth" {
  repeats = " 1 2 3 4 5 6".repeat(4)
  tie_up = "tie-up: 1 1+2+4 1+2+3+4+5 4 1+4+5 1+2+4+5+6"
  draft = "threading:{repeats}\n{tie_up}\ntreadling:{repeats}"

  // The repairs are where the top layer crosses the bottom one.
  var repairs = "repairs:"
  for warps in "AC DF GI JL MO PR SU VX".words() {
    for weft in 3..=24 by 3 { repairs.add(" {warps[..1]}{weft}") }
    for weft in 1..=22 by 3 { repairs.add(" {warps[1..]}{weft}") }
  }

  expect report_on(draft) == """
    24 warps, 24 wefts: lifts apart
    layer 1: A D G J M P S V 1 4 7 10 13 16 19 22
    layer 2: B E H K N Q T W 2 5 8 11 14 17 20 23
    layer 3: C F I L O R U X 3 6 9 12 15 18 21 24
    {repairs}
    {draft}
    """
}
