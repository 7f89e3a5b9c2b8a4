// The page about a student's own weave. It has room for the most that a weave can need: three trays
// with 24 wefts, 488 repairs, and a name as long as a file's can be.
import markup
import unicode
import ./answers
import ./findings { Findings, Separation }
import ./page
import ./ribbons
import ./trays
import ./weave { Thread, Weave }

const name_y = 106

// This many of the widest letter fit across the page, in large type and in small.
const large_name_columns = 40
const small_name_columns = 64

// These are measured from the start of the verdict.
const pictures_y = 56
const plain_side = 600
const marked_side = 350
const stack = trays.Area { x: 390, y: pictures_y, width: 354, height: 520 }
const repairs_y = 610
const repairs_per_line = 26

pub fn draw(name: Str, findings: Findings) -> Text {
  is_short = unicode.display_width(name) <= large_name_columns
  name_lines = wrapped(name, small_name_columns)
  verdict_y = name_y + 12 + 15 * name_lines.size
  explanation = match findings.separation {
    none => holding(findings.weave)
    some(parts) => lifting_apart(findings.weave, parts, findings.stray_threads())
  }

  body: Html = """
    <g class='name'>
    {page.paragraph(page.margin, name_y, if is_short { 17 } else { 11 }, name_lines.map(line => line[..]))}</g>
    <g class='findings' transform='translate({page.margin} {verdict_y})'>
    <text font-size='17' font-weight='bold'>{findings.verdict()}</text>
    {explanation}</g>

    """
  size = findings.weave.size
  page.document("{size.warps} × {size.wefts}", "Weave check", body)
}

// A file's name needn't have spaces, so this breaks it between any two characters.
fn wrapped(name: Str, columns: Int) -> List<Text> {
  var lines = List<Text>(), line = ""
  for character in unicode.graphemes(name) {
    if unicode.display_width(line + character) > columns { lines.push(replace(edit line, "")) }
    line.add(character)
  }

  lines + [line]
}

fn holding(swatch: Weave) -> Html {
  """
    {page.paragraph(0, 22, 13, ["No group of threads can be lifted off the rest."])}
    {page.figure(swatch, ribbons.draw_undyed(swatch), 0, pictures_y, plain_side)}
    """
}

fn lifting_apart(swatch: Weave, parts: Separation, strays: [Thread]) -> Html {
  layers = answers.shown_layers(swatch, parts.layers)
  introduction: [Str] = [
    "Beside the weave are its layers, pulled away from each other. The loose layer is red.",
    if parts.repairs.is_empty() {
      "Swapping over and under at just one crossing can't make it hold together."
    } else {
      answers.about_dots
    },
  ]
  var lists_y = pictures_y + marked_side + 26
  var lists = answers.layer_lists(layers, 0, edit lists_y)
  if not strays.is_empty() {
    lists.add(answers.thread_list("Stray threads", strays, 0, edit lists_y))
  }

  // The strays may push the repairs down. There's room, since a weave with strays has fewer
  // repairs.
  lists_y = max(lists_y, repairs_y)
  repair_list = answers.repair_list(parts.repairs, repairs_per_line, 0, edit lists_y)
  """
    {page.paragraph(0, 22, 13, introduction)}
    {page.figure(swatch, answers.marked(swatch, layers, parts.repairs), 0, pictures_y, marked_side)}
    {lists}
    {repair_list}
    {trays.draw(swatch, layers, stack)}
    """
}
