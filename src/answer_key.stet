// The teacher's page: each separable swatch with its repairs marked, and its layers pulled apart.
import markup
import ./lifting { Group }
import ./page
import ./puzzle { Lesson, Puzzle }
import ./ribbons { Dye }
import ./trays
import ./weave { Crossing, Thread, Weave }

// These go from dark to light, so that a gray print still tells them apart.
table Tier | title: Str     | warp: Str | weft: Str {
  top      | "Loose layer"  | "#c23b2e" | "#de6a4e"
  middle   | "Middle layer" | "#dfa326" | "#edc254"
  bottom   | "Bottom layer" | "#a9cbe2" | "#d9e7ef"
}

fn Tier.dye(self) -> Dye { Dye { warp: @warp, weft: @weft } }

// One layer as the key shows it, with its threads in the order of their labels.
data Layer { tier: Tier, threads: List<Thread> }

const text_x = 254
const repairs_per_line = 8

const stack = trays.Area { x: 452, y: 14, width: 292, height: 282 }

pub fn draw(lesson: Lesson, puzzles: [Puzzle]) -> Text {
  introduction: [Str] = [
    "Each row shows the swatch that lifts apart, and then its layers pulled away from each other. The loose layer is red.",
    "A dot marks each repair: swap over and under at any one of them, and the swatch holds together. No other crossing will do.",
  ]
  page.document(lesson, introduction, "Answer key", puzzles.map(row))
}

fn row(puzzle: Puzzle) -> Html {
  swatch = puzzle.separable
  layers = shown_layers(swatch, puzzle.layers)
  var drawing = ribbons.draw(swatch, swatch.threads(), thread => color_of(layers, thread))
  drawing.add(Html.join(puzzle.repairs.map(dot)))
  """
    <text x='28' y='36' font-size='17' font-weight='bold'>The {puzzle.separable_side.name} one lifts apart</text>
    <text x='28' y='53' font-size='13'>The task was to {puzzle.task.name} it</text>
    {page.figure(swatch, drawing, -6, 60, 240)}
    {answers(layers, puzzle.repairs)}
    {pulled_apart(swatch, layers)}
    """
}

fn shown_layers(swatch: Weave, groups: [Group]) -> List<Layer> {
  List.filled_by(groups.size, at => Layer {
    tier: if at == 0 { :top } else if at == groups.size - 1 { :bottom } else { :middle },
    threads: swatch.threads().filter(thread => groups[at].has(thread)),
  })
}

fn color_of(layers: [Layer], thread: Thread) -> Text {
  layer =
    layers.first_where(layer => layer.threads.has(thread)) else panic("every thread is in a layer")
  layer.tier.dye().color_of(thread)
}

fn dot(crossing: Crossing) -> Html {
  x = ribbons.middle(crossing.column)
  y = ribbons.middle(crossing.row)
  "<circle cx='{x}' cy='{y}' r='3.4' fill='#fff' stroke='#2b2622' stroke-width='1.1'/>\n"
}

// Lists the threads of each layer, and then the repairs.
fn answers(layers: [Layer], repairs: [Crossing]) -> Html {
  var parts = List<Html>(), y = 36
  for layer in layers {
    warps = layer.threads.filter(thread => thread is :warp(_)).map(thread => thread.label())
    wefts = layer.threads.filter(thread => thread is :weft(_)).map(thread => thread.label())
    lines = [warps, wefts].filter(labels => not labels.is_empty()).map(labels => labels.join(" "))
    parts.push(
      "<rect x='{text_x}' y='{y - 11}' width='12' height='12' fill='{layer.tier.warp}'/>\n"
    )
    parts.push(listing(y, layer.tier.title, lines))
    y += 25 + 15 * lines.size
  }

  labels = repairs.map(crossing => crossing.label())
  lines = labels.chunks(repairs_per_line).map(line => line.join(" "))
  parts.push("<circle cx='{text_x + 6}' cy='{y - 5}' r='4.5' fill='#fff' stroke='#2b2622'/>\n")
  parts.push(listing(y, "All {repairs.size} repairs", lines))
  Html.join(parts)
}

fn listing(y: Int, heading: Str, lines: [Text]) -> Html {
  """
    <g class='listing' word-spacing='2'>
    <text x='{text_x + 18}' y='{y}' font-size='13' font-weight='bold'>{heading}</text>
    {page.paragraph(text_x, y + 16, 11, lines.map(line => line[..]))}</g>

    """
}

fn pulled_apart(swatch: Weave, layers: [Layer]) -> Html {
  loads = layers.map(layer => trays.Load { threads: layer.threads, dye: layer.tier.dye() })
  trays.draw(swatch, loads, stack)
}
