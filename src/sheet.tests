test "a row to color asks for the top layer, with a warning, only where there are three" {
  puzzles = Lesson { level: :hard, size: 6, seed: 1, task: :color }.puzzles()
  for puzzle in puzzles {
    svg = instructions(puzzle).into_text()
    has_three = puzzle.layers.size == 3
    expect svg.contains(">Color it<") and not svg.contains("Letter")
    expect svg.contains("top layer only") == has_three
    expect svg.contains("more than two layers") == has_three
    expect svg.contains("loose layer") != has_three
  }
}
