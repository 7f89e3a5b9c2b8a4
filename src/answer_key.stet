// The teacher's page: each separable swatch with its repairs marked, and its layers pulled apart.
import markup
import ./answers { Layer }
import ./page
import ./puzzle { Lesson, Puzzle }
import ./puzzle_page
import ./trays
import ./weave { Crossing }

const text_x = 254
const repairs_per_line = 8

const stack = trays.Area { x: 452, y: 14, width: 292, height: 282 }

pub fn draw(lesson: Lesson, puzzles: [Puzzle]) -> Text {
  introduction: [Str] = [
    "Each row shows the swatch that lifts apart, and then its layers pulled away from each other. The loose layer is red.",
    answers.about_dots,
  ]
  puzzle_page.draw(lesson, introduction, "Answer key", puzzles.map(row))
}

fn row(puzzle: Puzzle) -> Html {
  swatch = puzzle.separable
  layers = answers.shown_layers(swatch, puzzle.layers)
  target: Str = if puzzle.asks_for_top_layer() { "its top layer" } else { "it" }
  """
    <text x='28' y='36' font-size='17' font-weight='bold'>The {puzzle.separable_side.name} one lifts apart</text>
    <text x='28' y='53' font-size='13'>The task was to {puzzle.task.name} {target}</text>
    {page.figure(swatch, answers.marked(swatch, layers, puzzle.repairs), -6, 60, 240)}
    {lists(layers, puzzle.repairs)}
    {trays.draw(swatch, layers, stack)}
    """
}

// Lists the threads of each layer, and then the repairs.
fn lists(layers: [Layer], repairs: [Crossing]) -> Html {
  var y = 36
  threads = answers.layer_lists(layers, text_x, edit y)
  Html.join([threads, answers.repair_list(repairs, repairs_per_line, text_x, edit y)])
}
