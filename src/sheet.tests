import ./puzzle { Level }

test "a row to color asks for the top layer, with a warning, only where there are three" {
  puzzles = Lesson { level: :hard, size: 6, seed: 1, task: :color }.puzzles()
  for puzzle in puzzles {
    svg = instructions(puzzle).into_text()
    has_three = puzzle.layers.size == 3
    expect svg.contains(">Color it<") and not svg.contains("Letter")
    expect svg.contains("top layer only") == has_three
    expect svg.contains("more than two layers") == has_three
    expect svg.contains("loose layer") != has_three
  }
}

test "every hard row to mend has the warning, whatever its layers, and no other row to mend does" {
  lesson = Lesson { level: each(Level.all), size: 6, seed: 1, task: :mend }
  for puzzle in lesson.puzzles() {
    svg = instructions(puzzle).into_text()
    expect svg.contains(">Mend it<") and svg.contains("Letter")
    expect svg.contains("more than two layers") == (lesson.level == :hard)
  }
}
