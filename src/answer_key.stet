// The teacher's page: each separable swatch with its repairs marked, and its layers pulled apart.
import markup
import ./lifting { Group }
import ./page
import ./puzzle { Lesson, Puzzle }
import ./ribbons { Dye }
import ./weave { Crossing, Thread, Weave }

// These go from dark to light, so that a gray print still tells them apart.
table Tier | title: Str     | warp: Str | weft: Str {
  top      | "Loose layer"  | "#c23b2e" | "#de6a4e"
  middle   | "Middle layer" | "#dfa326" | "#edc254"
  bottom   | "Bottom layer" | "#a9cbe2" | "#d9e7ef"
}

// One layer as the key shows it, with its threads in the order of their labels.
data Layer { tier: Tier, threads: List<Thread> }

const text_x = 254
const repairs_per_line = 8

// The box that the pulled-apart layers fill, and how far each one leans to the right.
const stack_x = 452
const stack_y = 14
const stack_width = 292
const stack_height = 282
const stack_gap = 10
const lean = 64

pub fn draw(lesson: Lesson, puzzles: [Puzzle]) -> Text {
  introduction: [Str] = [
    "Each row shows the swatch that lifts apart, and then its layers pulled away from each other. The loose layer is red.",
    "A dot marks each repair: swap over and under at any one of them, and the swatch holds together. No other crossing will do.",
  ]
  page.document(lesson, introduction, "Answer key", puzzles.map(row))
}

fn row(puzzle: Puzzle) -> Html {
  swatch = puzzle.separable
  layers = shown_layers(swatch, puzzle.layers)
  var drawing = ribbons.draw(swatch, swatch.threads(), thread => color_of(layers, thread))
  drawing.add(Html.join(puzzle.repairs.map(dot)))
  """
    <text x='28' y='36' font-size='17' font-weight='bold'>The {puzzle.separable_side.name} one lifts apart</text>
    <text x='28' y='53' font-size='13'>The task was to {puzzle.task.name} it</text>
    {page.figure(swatch, drawing, -6, 60, 240)}
    {answers(layers, puzzle.repairs)}
    {pulled_apart(swatch, layers)}
    """
}

fn shown_layers(swatch: Weave, groups: [Group]) -> List<Layer> {
  List.filled_by(groups.size, at => Layer {
    tier: if at == 0 { :top } else if at == groups.size - 1 { :bottom } else { :middle },
    threads: swatch.threads().filter(thread => groups[at].has(thread)),
  })
}

fn color_of(layers: [Layer], thread: Thread) -> Text {
  layer =
    layers.first_where(layer => layer.threads.has(thread)) else panic("every thread is in a layer")
  Dye { warp: layer.tier.warp, weft: layer.tier.weft }.color_of(thread)
}

fn dot(crossing: Crossing) -> Html {
  x = ribbons.middle(crossing.column)
  y = ribbons.middle(crossing.row)
  "<circle cx='{x}' cy='{y}' r='3.4' fill='#fff' stroke='#2b2622' stroke-width='1.1'/>\n"
}

// Lists the threads of each layer, and then the repairs.
fn answers(layers: [Layer], repairs: [Crossing]) -> Html {
  var parts = List<Html>(), y = 36
  for layer in layers {
    warps = layer.threads.filter(thread => thread is :warp(_)).map(thread => thread.label())
    wefts = layer.threads.filter(thread => thread is :weft(_)).map(thread => thread.label())
    lines = [warps, wefts].filter(labels => not labels.is_empty()).map(labels => labels.join(" "))
    parts.push(
      "<rect x='{text_x}' y='{y - 11}' width='12' height='12' fill='{layer.tier.warp}'/>\n"
    )
    parts.push(listing(y, layer.tier.title, lines))
    y += 25 + 15 * lines.size
  }

  labels = repairs.map(crossing => crossing.label())
  lines = labels.chunks(repairs_per_line).map(line => line.join(" "))
  parts.push("<circle cx='{text_x + 6}' cy='{y - 5}' r='4.5' fill='#fff' stroke='#2b2622'/>\n")
  parts.push(listing(y, "All {repairs.size} repairs", lines))
  Html.join(parts)
}

fn listing(y: Int, heading: Str, lines: [Text]) -> Html {
  """
    <g class='listing' word-spacing='2'>
    <text x='{text_x + 18}' y='{y}' font-size='13' font-weight='bold'>{heading}</text>
    {page.paragraph(text_x, y + 16, 11, lines.map(line => line[..]))}</g>

    """
}

// Draws the layers one above another, each on a tilted tray, with posts to line up their corners.
fn pulled_apart(swatch: Weave, layers: [Layer]) -> Html {
  step = (stack_height + stack_gap) / layers.size
  depth = step - stack_gap
  width = stack_width - lean
  rise = step * (layers.size - 1)

  var parts = List<Html>()
  for (x, y) in [(lean, 0), (stack_width, 0), (0, depth), (width, depth)] {
    parts.push(
      "<path d='M{stack_x + x} {stack_y + y} v{rise}' stroke='#8d8478' stroke-dasharray='3 3'/>\n"
    )
  }

  for index, layer in layers {
    parts.push(tray(swatch, layer, stack_x + lean, stack_y + index * step, width, depth))
  }

  Html.join(parts)
}

// Draws one layer on a tray whose far left corner is at x, y.
fn tray(swatch: Weave, layer: Layer, x: Int, y: Int, width: Int, depth: Int) -> Html {
  border = page.label_room + 2
  extent = border + swatch.size * ribbons.pitch + ribbons.fringe + 5
  scales = [width, 0, -lean, depth].map(length => (F64(length) / F64(extent)).to_fixed(3))
  drawing = ribbons.draw(swatch, layer.threads, thread => color_of([layer], thread))
  """
    <g class='layer' transform='matrix({scales.join(" ")} {x} {y}) translate({border} {border})'>
    <rect x='{-border}' y='{-border}' width='{extent}' height='{extent}' fill='#f6f2ea' fill-opacity='0.85' stroke='#b9b0a3' stroke-width='0.8'/>
    {drawing}{ribbons.labels(swatch, layer.threads)}</g>

    """
}
