// Draws a weave's layers one above another, each on a tilted tray.
import markup
import ./answers { Layer }
import ./page
import ./ribbons
import ./weave { Thread, Weave }

// The part of the page that the trays fill.
pub data Area { x: Int, y: Int, width: Int, height: Int }

const gap = 10

// How far a tray's far edge is to the right of its near edge.
const lean = 64

// The labels aren't tilted or scaled with the ribbons, so these are in the units of the page.
const font_size = 10
const far_margin = 14
const near_margin = 3
const side_margin = 22

// A tray's far left corner is at x, y.
data Tray { x: Int, y: Int, width: Int, depth: Int }

// Draws the trays from the top down, with posts to line up their corners.
pub fn draw(swatch: Weave, layers: [Layer], area: Area) -> Html {
  step = (area.height + gap) / layers.size
  depth = step - gap
  width = area.width - lean
  rise = step * (layers.size - 1)

  var parts = List<Html>()
  for (x, y) in [(lean, 0), (area.width, 0), (0, depth), (width, depth)] {
    parts.push(
      "<path d='M{area.x + x} {area.y + y} v{rise}' stroke='#8d8478' stroke-dasharray='3 3'/>\n"
    )
  }

  for index, layer in layers {
    tray = Tray { x: area.x + lean, y: area.y + index * step, width, depth }
    parts.push(tray.draw(swatch, layer))
  }

  Html.join(parts)
}

fn Tray.draw(self, swatch: Weave, layer: Layer) -> Html {
  surface = Tilt { x: F64(@x), y: F64(@y), across: 1.0, down: 1.0, slope: F64(lean) / F64(@depth) }
  cloth = @cloth_tilt(surface, swatch)
  dye = layer.dye()
  drawing = ribbons.draw(swatch, layer.threads, thread => dye.color_of(thread))

  // A caption goes below its tray. Only the last tray has room, and only its layer has one.
  caption: Html = match layer.caption {
    none => ""
    some(text) => page.paragraph(@x - lean, @y + @depth + 15, 13, [text])
  }

  """
    <g class='layer'>
    <rect transform='{surface.matrix()}' width='{@width}' height='{@depth}' fill='#f6f2ea' fill-opacity='0.85' stroke='#b9b0a3' stroke-width='0.6'/>
    <g class='cloth' transform='{cloth.matrix()}'>
    {drawing}</g>
    {labels(swatch, layer.threads, cloth)}{caption}</g>

    """
}

// Puts a grid's origin at x, y, scales it, and shifts it left by `slope` for each unit down.
data Tilt { x: F64, y: F64, across: F64, down: F64, slope: F64 }

fn Tilt.on_page(self, x: F64, y: F64) -> (F64, F64) {
  (@x + x * @across - y * @down * @slope, @y + y * @down)
}

fn Tilt.matrix(self) -> Text {
  numbers = [@across, 0.0, -@down * @slope, @down, @x, @y].map(number => number.to_fixed(3))
  "matrix({numbers.join(" ")})"
}

// Fits a square grid inside the tray's margins, with the swatch in the middle of it.
fn Tray.cloth_tilt(self, surface: Tilt, swatch: Weave) -> Tilt {
  side = swatch.size.longer_side()
  extent = F64(side * ribbons.pitch + 2 * ribbons.fringe)
  across = F64(@width - 2 * side_margin) / extent
  down = F64(@depth - far_margin - near_margin) / extent
  left = F64(ribbons.fringe + (side - swatch.size.warps) * ribbons.pitch / 2)
  top = F64(ribbons.fringe + (side - swatch.size.wefts) * ribbons.pitch / 2)
  (x, y) = surface.on_page(F64(side_margin) + left * across, F64(far_margin) + top * down)
  Tilt { x, y, across, down, slope: surface.slope }
}

// Writes each warp's letter beyond its far end, and each weft's number at its left end. On a
// shallow tray, neighboring wefts are closer than a line of text, so the second goes on the right.
fn labels(swatch: Weave, threads: [Thread], cloth: Tilt) -> Html {
  start = F64(-ribbons.fringe)
  end = F64(swatch.size.warps * ribbons.pitch + ribbons.fringe)
  var parts = List<Html>(), left_is_free_from = 0.0
  for thread in threads {
    match thread {
      :warp(column) => {
        (x, y) = cloth.on_page(F64(ribbons.middle(column)), start - 6.5 / cloth.down)
        parts.push(label(thread, x, y, "middle"))
      }
      :weft(row) => {
        (left, y) = cloth.on_page(start, F64(ribbons.middle(row)))
        (right, _) = cloth.on_page(end, F64(ribbons.middle(row)))
        if y >= left_is_free_from {
          parts.push(label(thread, left - 5.0, y, "end"))
          left_is_free_from = y + F64(font_size)
        } else {
          parts.push(label(thread, right + 5.0, y, "start"))
        }
      }
    }
  }

  Html.join(parts)
}

// Writes a label with its letters centered on the height y.
fn label(thread: Thread, x: F64, y: F64, anchor: Str) -> Html {
  baseline = y + 0.35 * F64(font_size)
  "<text class='label' x='{x.to_fixed(2)}' y='{baseline.to_fixed(2)}' font-size='{font_size}' text-anchor='{anchor}'>{thread.label()}</text>\n"
}
