// How a weave that lifts apart is explained: by colors, dots and lists. trays.stet draws the
// same layers pulled apart.
import markup
import ./lifting { Group }
import ./page
import ./ribbons { Dye }
import ./weave { Crossing, Thread, Weave }

// These go from dark to light, so that a gray print still tells them apart.
table Tier | title: Str     | warp: Str | weft: Str {
  top      | "Loose layer"  | "#c23b2e" | "#de6a4e"
  middle   | "Middle layer" | "#dfa326" | "#edc254"
  bottom   | "Bottom layer" | "#a9cbe2" | "#d9e7ef"
}

// One layer as a page shows it, with its threads in the order of their labels. One that stands for
// several layers has a caption that says so.
pub type Layer { tier: Tier, pub readonly threads: List<Thread>, pub readonly caption: Text? }

pub fn Layer.dye(self) -> Dye { Dye { warp: @tier.warp, weft: @tier.weft } }

pub const about_dots = "A dot marks each repair: swap over and under at any one of them, and the swatch holds together. No other crossing will do."

// A page has a color and a tray for this many layers. The last takes any that are left.
const max_shown = 3

pub fn shown_layers(swatch: Weave, groups: [Group]) -> List<Layer> {
  count = min(groups.size, max_shown)
  List.filled_by(count, at => {
    held = if at == count - 1 { groups[at..] } else { groups[at..at + 1] }
    Layer {
      tier: if at == 0 { :top } else if at == count - 1 { :bottom } else { :middle },
      threads: swatch.threads().filter(thread => held.any(group => group.has(thread))),
      caption: if held.size > 1 { "All the rest: layers {at + 1} to {groups.size}" } else { none },
    }
  })
}

// Draws the swatch in its layers' colors, with a dot on each repair.
pub fn marked(swatch: Weave, layers: [Layer], repairs: [Crossing]) -> Html {
  var drawing = ribbons.draw(swatch, swatch.threads(), thread => color_of(layers, thread))
  drawing.add(Html.join(repairs.map(dot)))
  drawing
}

fn color_of(layers: [Layer], thread: Thread) -> Text {
  layer =
    layers.first_where(layer => layer.threads.has(thread)) else panic("every thread is in a layer")
  layer.dye().color_of(thread)
}

pub fn dot(crossing: Crossing) -> Html {
  x = ribbons.middle(crossing.column)
  y = ribbons.middle(crossing.row)
  "<circle cx='{x}' cy='{y}' r='3.4' fill='#fff' stroke='#2b2622' stroke-width='1.1'/>\n"
}

// Lists the threads of each layer. Like every list here, it starts at y, and moves y down to where
// another heading could go.
pub fn layer_lists(layers: [Layer], x: Int, edit y: Int) -> Html {
  var parts = List<Html>()
  for layer in layers {
    parts.push("<rect x='{x}' y='{y - 11}' width='12' height='12' fill='{layer.tier.warp}'/>\n")
    parts.push(thread_list(layer.caption else layer.tier.title, layer.threads, x, edit y))
  }

  Html.join(parts)
}

// Gives the warps one line and the wefts another.
pub fn thread_list(heading: Str, threads: [Thread], x: Int, edit y: Int) -> Html {
  warps = threads.filter(thread => thread is :warp(_)).map(thread => thread.label())
  wefts = threads.filter(thread => thread is :weft(_)).map(thread => thread.label())
  lines = [warps, wefts].filter(labels => not labels.is_empty()).map(labels => labels.join(" "))
  listing(heading, lines, x, edit y)
}

pub fn repair_list(repairs: [Crossing], per_line: Int, x: Int, edit y: Int) -> Html {
  labels = repairs.map(crossing => crossing.label())
  lines = labels.chunks(per_line).map(line => line.join(" "))
  legend: Html = "<circle cx='{x + 6}' cy='{y - 5}' r='4.5' fill='#fff' stroke='#2b2622'/>\n"
  Html.join([legend, listing(repairs_heading(repairs.size), lines, x, edit y)])
}

fn repairs_heading(count: Int) -> Text {
  match count {
    0 => "No repairs"
    1 => "The only repair"
    else => "All {count} repairs"
  }
}

fn listing(heading: Str, lines: [Text], x: Int, edit y: Int) -> Html {
  list: Html = """
    <g class='listing' word-spacing='2'>
    <text x='{x + 18}' y='{y}' font-size='13' font-weight='bold'>{heading}</text>
    {page.paragraph(x, y + 16, 11, lines.map(line => line[..]))}</g>

    """
  y += 25 + 15 * lines.size
  list
}
