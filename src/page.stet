// The layout that all pages share.
import markup
import ./ribbons
import ./weave { Weave }

const title = "Will the Carpet Hold?"

// This prints at 189 by 251 mm, which fits inside a browser's margins on A4 and on US Letter.
const width = 840
const height = 1116
pub const margin = 48
pub const right = width - margin

// The room for labels above a swatch and to its left, in the units of its grid.
const label_room = 24

// Returns a whole SVG file, with the title above `body` and two lines in the top right corner.
pub fn document(details: Str, corner: Str, body: Html) -> Text {
  svg: Html = """
    <svg xmlns='http://www.w3.org/2000/svg' width='189mm' height='251mm' viewBox='0 0 {width} {height}' font-family='Helvetica, Arial, sans-serif' fill='#2b2622'>
    <title>{title}</title>
    {ribbons.gradients}<rect width='{width}' height='{height}' fill='#fff'/>
    <text x='{margin}' y='76' font-family='Georgia, serif' font-size='32' font-weight='bold'>{title}</text>
    <text x='{right}' y='52' font-size='11' text-anchor='end'>{details}</text>
    <text x='{right}' y='76' font-size='13' text-anchor='end'>{corner}</text>
    {body}</svg>

    """
  svg.xml()
}

// Writes lines of text, with the first one's baseline at y.
pub fn paragraph(x: Int, y: Int, font_size: Int, lines: [Str]) -> Html {
  var parts = List<Html>()
  for index, line in lines {
    baseline = y + index * (font_size + 4)
    parts.push("<text x='{x}' y='{baseline}' font-size='{font_size}'>{line}</text>\n")
  }

  Html.join(parts)
}

// Labels a drawing of a swatch, and fits it in the square whose corner is at x, y.
pub fn figure(swatch: Weave, drawing: Html, x: Int, y: Int, side: Int) -> Html {
  extent = label_room + swatch.size.longer_side() * ribbons.pitch + ribbons.fringe
  scale = (F64(side) / F64(extent)).to_fixed(3)
  """
    <g class='swatch' transform='translate({x} {y}) scale({scale}) translate({label_room} {label_room})'>
    {drawing}{ribbons.labels(swatch)}</g>

    """
}
