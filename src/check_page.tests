import ./drafts { draft }

fn page_of(rows: Str) -> Text { draw("mine", Findings(draft(rows))) }

test "a weave that holds is drawn with no layers, lists or dots" {
  svg = page_of("|-| -|-")
  expect svg.contains(">3 warps, 2 wefts: holds together<")
  expect svg.count("class='swatch'") == 1 and svg.count("class='label'") == 5
  expect not svg.contains("class='layer'") and not svg.contains("<circle")
}

test "a third layer is the bottom one, unless there are more" {
  three = page_of("|-|| |||-")
  expect three.count("class='layer'") == 3
  expect three.contains(">Bottom layer<") and not three.contains("All the rest")

  five = page_of("||| |||")
  expect five.count("class='layer'") == 3
  expect five.count(">All the rest: layers 3 to 5<") == 2 and not five.contains("Bottom layer")
}

test "the heading suits the number of repairs" {
  expect page_of("|| ||").contains(">No repairs<") and not page_of("|| ||").contains("A dot")
  expect page_of("|- ||").contains(">The only repair<")
  expect page_of("|-| ||- |-|").contains(">All 3 repairs<")
}

test "a name is escaped, and a long one is wrapped" {
  expect draw("<a> & b", Findings(draft("|- -|"))).contains(">&lt;a&gt; &amp; b<")
  expect wrapped("abcdefg", 3) == ["abc", "def", "g"]
  expect wrapped("織物です", 5) == ["織物", "です"]
}
