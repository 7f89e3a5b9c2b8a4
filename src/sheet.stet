// The page that students get. It's drawn from the swatches and what's asked, and not the answers.
import markup
import ./page
import ./puzzle { Lesson, Puzzle }
import ./puzzle_page
import ./ribbons
import ./weave { Weave }

const swatch_side = 264

// The parts of a row's directions, in lines that fit beside the swatches.
const color_loose: List<Str> = ["Color every thread of its", "loose layer."]

const color_top: List<Str> = [
  "Color every thread of its",
  "top layer only: the smallest",
  "group that lifts off.",
]

const mend: List<Str> = [
  "Circle one crossing where",
  "swapping over and under",
  "would make it all hold.",
]

const warning: List<Str> = ["Take care: it may have", "more than two layers."]
const blanks: List<Str> = ["", "Letter ____ Number ____"]

pub fn draw(lesson: Lesson, puzzles: [Puzzle]) -> Text {
  introduction: [Str] = [
    "In each pair, one swatch holds together. The other has a loose layer: a group of threads that lies on top at every",
    "crossing with the remaining threads, so that it could be lifted clean off. To find it, pick a thread and imagine lifting it.",
    "Which threads lie on it and have to come too? Which lie on those?",
  ]
  puzzle_page.draw(lesson, introduction, "Name ________________________", puzzles.map(row))
}

fn row(puzzle: Puzzle) -> Html {
  left = choice(puzzle.swatch(:left), 190)
  right = choice(puzzle.swatch(:right), 480)
  Html.join([instructions(puzzle), left, right])
}

fn instructions(puzzle: Puzzle) -> Html {
  heading: Str = match puzzle.task {
    :color => "Color it"
    :mend => "Mend it"
  }

  """
    <text x='28' y='36' font-size='17' font-weight='bold'>{heading}</text>
    {page.paragraph(0, 66, 13, ["Check the box under the", "swatch that lifts apart."])}
    {page.paragraph(0, 112, 13, directions(puzzle))}
    """
}

// Returns the lines that set a row's task.
fn directions(puzzle: Puzzle) -> List<Str> {
  match puzzle.task {
    :color if puzzle.asks_for_top_layer() => color_top + warning
    :color => color_loose

    // Only a hard sheet has three layers, and that changes where the repairs are. Every hard row to
    // mend warns of it, even one with two, so that the warning doesn't give away which row it is.
    :mend if puzzle.level == :hard => mend + warning + blanks
    :mend => mend + blanks
  }
}

// Draws a swatch with a box to check below it.
fn choice(swatch: Weave, x: Int) -> Html {
  """
    {page.figure(swatch, ribbons.draw_undyed(swatch), x, 8, swatch_side)}
    <rect x='{x + 104}' y='282' width='14' height='14' rx='2' fill='none' stroke='#2b2622'/>
    <text x='{x + 125}' y='294' font-size='13'>lifts apart</text>

    """
}
