import ./grids { double_cloth, grid }

fn page_of(rows: Str) -> Text { draw("mine", Findings(grid(rows))) }

test "a weave that holds is drawn with no layers, lists or dots" {
  svg = page_of("x.x .x.")
  expect svg.contains(">3 warps, 2 wefts: holds together<")
  expect svg.count("class='swatch'") == 1 and svg.count("class='label'") == 5
  expect not svg.contains("class='layer'") and not svg.contains("<circle")
}

test "a third layer is the bottom one, unless there are more" {
  three = page_of("x.xx xxx.")
  expect three.count("class='layer'") == 3
  expect three.contains(">Bottom layer<") and not three.contains("All the rest")

  five = page_of("xxx xxx")
  expect five.count("class='layer'") == 3
  expect five.count(">All the rest: layers 3 to 5<") == 2 and not five.contains("Bottom layer")
}

test "the heading suits the number of repairs" {
  expect page_of("xx xx").contains(">No repairs<") and not page_of("xx xx").contains("A dot")
  expect page_of("x. xx").contains(">The only repair<")
  expect page_of("x.x xx. x.x").contains(">All 3 repairs<")
}

test "the strays are the threads that are layers by themselves, with the letters first" {
  (rows, expected) = each(
    ("x.xx xxx.", "A C"),               // Two on top.
    ("x.xx .xxx ...x ..x. ....", "5"),  // A weft.
    ("x.. .x.", "C"),                   // One at the bottom.
    ("x.xxx .xxxx ...x. ....x", "C"),   // One between two cloths.
    (".x ..", "A B 1 2"),               // These lie in the order 2, B, 1, A.
  )
  expect Findings(grid(rows)).stray_threads().map(thread => thread.label()).join(" ") == expected
  expect page_of(rows).count(">Stray threads<") == 1
}

test "with no strays there's no list of them, whether or not the weave holds" {
  expect not page_of(each("x. .x", double_cloth)).contains("Stray")
}

test "a name is escaped, and a long one is wrapped" {
  expect draw("<a> & b", Findings(grid("x. .x"))).contains(">&lt;a&gt; &amp; b<")
  expect wrapped("abcdefg", 3) == ["abc", "def", "g"]
  expect wrapped("織物です", 5) == ["織物", "です"]
}
