// Draws a weave as shaded ribbons, in a grid whose first cell has its corner at the origin.
import markup
import ./weave { Position, Thread, Weave }

// From the middle of one ribbon to the middle of the next.
pub const pitch = 20

// How far the ribbons stick out past the grid.
pub const fringe = 7

const half_width = 8
const shadow_length = 6

// The two colors of a cloth.
pub data Dye { warp: Text, weft: Text }

pub fn Dye.color_of(self, thread: Thread) -> Str {
  if thread is :warp(_) { @warp } else { @weft }
}

// These are pale enough to color over.
const undyed = Dye { warp: "#f8e7c0", weft: "#d9e7ef" }

// A page needs these once, for all of its ribbons.
pub const gradients: Html = embed "gradients.svg"

// A part of a thread, measured along it.
data Stretch { from: Int, to: Int }

// What a rectangle is for. Its name is its class in the SVG.
table Coat | outline: Str {
  ribbon   | "#3a332c"
  shading  | "none"
}

pub fn middle(position: Position) -> Int { position * pitch + pitch / 2 }

// Draws these threads as if the others had been taken away. Only what can be seen from above is
// drawn, so no ribbon overlaps another and their order doesn't matter.
pub fn draw(swatch: Weave, shown: [Thread], color_of: fn(Thread) -> Text) -> Html {
  var parts = List<Html>()
  for thread in shown {
    whole = Stretch { from: -fringe, to: swatch.length_of(thread) * pitch + fringe }
    var from = whole.from
    for at in 0..swatch.length_of(thread) {
      top = swatch.top(thread.crossing_at(at))
      if top == thread or not shown.has(top) { continue }

      visible = Stretch { from, to: middle(at) - half_width }
      parts.push(piece(thread, visible, whole, color_of(thread)))
      from = middle(at) + half_width
    }

    parts.push(piece(thread, Stretch { from, to: whole.to }, whole, color_of(thread)))
  }

  Html.join(parts)
}

pub fn draw_undyed(swatch: Weave) -> Html {
  draw(swatch, swatch.threads(), thread => undyed.color_of(thread))
}

// Draws one visible stretch, with a shadow at each end where it dives under another thread.
fn piece(thread: Thread, visible: Stretch, whole: Stretch, color: Str) -> Html {
  Stretch { from, to } = visible
  shadow = min(shadow_length, to - from)
  direction = if thread is :warp(_) { "warp" } else { "weft" }

  var parts = rectangle(thread, visible, :ribbon, color)
  parts.add(shading(thread, visible, "{direction}-sheen"))
  if from != whole.from {
    parts.add(shading(thread, Stretch { from, to: from + shadow }, "{direction}-rising"))
  }

  if to != whole.to {
    parts.add(shading(thread, Stretch { from: to - shadow, to }, "{direction}-diving"))
  }

  parts
}

fn shading(thread: Thread, stretch: Stretch, gradient: Str) -> Html {
  rectangle(thread, stretch, :shading, "url(#{gradient})")
}

fn rectangle(thread: Thread, stretch: Stretch, coat: Coat, fill: Str) -> Html {
  length = stretch.to - stretch.from
  (x, y, width, height) = match thread {
    :warp(column) => (middle(column) - half_width, stretch.from, 2 * half_width, length)
    :weft(row) => (stretch.from, middle(row) - half_width, length, 2 * half_width)
  }

  "<rect class='{coat.name}' x='{x}' y='{y}' width='{width}' height='{height}' fill='{fill}' stroke='{coat.outline}' stroke-width='0.7'/>\n"
}

// Writes each warp's letter above it, and each weft's number to its left.
pub fn labels(swatch: Weave) -> Html {
  // This grows with the swatch, which a page shrinks to fit.
  font_size = 5 + swatch.size.longer_side() / 2
  var parts = List<Html>()
  for thread in swatch.threads() {
    (x, y) = match thread {
      :warp(column) => (middle(column), -fringe - 4)
      :weft(row) => (-fringe - font_size + 1, middle(row) + font_size / 3)
    }

    parts.push(
      "<text class='label' x='{x}' y='{y}' font-size='{font_size}' text-anchor='middle'>{thread.label()}</text>\n"
    )
  }

  Html.join(parts)
}
