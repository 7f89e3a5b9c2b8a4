import random
import ./puzzle { Level, Task }

// Returns the words under a heading, with the lines joined.
fn listed_under(svg: Str, heading: Str) -> Text {
  (_, some(rest)) = svg.cut_text(">{heading}</text>\n") else panic("no heading {heading}")
  lines = rest.cut_text("</g>").0.lines()
  lines.map(line => line.trim_suffix("</text>").cut('>').1 else panic("not text")).join(" ")
}

test "a row names the task, the side, the loose layer and every repair, and has a dot for each" {
  var rng = random.new(3)
  puzzle = Puzzle(edit rng, each(Level.all), each(Task.all), each(6, 10))
  svg = row(puzzle).into_text()

  loose = puzzle.separable.threads().filter(thread => puzzle.layers[0].has(thread))
  expect svg.contains(if puzzle.task == :color { "to color it" } else { "to mend it" })
  expect svg.contains("The {puzzle.separable_side.name} one lifts apart")
  expect listed_under(svg, "Loose layer") == loose.map(thread => thread.label()).join(" ")
  expect listed_under(svg, "All {puzzle.repairs.size} repairs")
    == puzzle.repairs.map(crossing => crossing.label()).join(" ")
  expect puzzle.repairs.all(crossing => svg.contains(answers.dot(crossing).text()))
  expect svg.count("r='3.4'") == puzzle.repairs.size
  expect svg.count("class='layer'") == puzzle.layers.size
}

test "a row of three layers to color says that the top one was asked for" {
  puzzles = Lesson { level: :hard, size: 6, seed: 1, task: :color }.puzzles()
  expect row(puzzles[1]).text().contains(">The task was to color it<")
  expect row(puzzles[2]).text().contains(">The task was to color its top layer<")
}

test "the longest lists stay inside their row" {
  var rng = random.new(1)
  puzzle = Puzzle(edit rng, :hard, each(Task.all), 12)
  svg = lists(answers.shown_layers(puzzle.separable, puzzle.layers), puzzle.repairs).into_text()
  for rest in svg.split_text(" y='").list()[1..] {
    expect rest.cut('\'').0.to_int() is some(y) and y <= puzzle_page.row_height - 8
  }
}
