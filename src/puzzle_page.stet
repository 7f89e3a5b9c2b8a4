// The layout that a sheet and its key share: an introduction, and then a row for each puzzle.
import markup
import ./page { margin }
import ./puzzle { Lesson }

const header_height = 156
pub const row_height = 308

// Returns a whole SVG file. Each row is drawn from the left margin, under a rule.
pub fn draw(lesson: Lesson, introduction: [Str], corner: Str, rows: [Html]) -> Text {
  var body = page.paragraph(margin, 106, 13, introduction)
  for index, row in rows {
    body.add("""
      <g class='puzzle' transform='translate({margin} {header_height + index * row_height})'>
      <line x2='{page.right - margin}' stroke='#b9b0a3'/>
      <text y='36' font-size='28' font-weight='bold'>{index + 1}</text>
      {row}</g>

      """)
  }

  var details = "{lesson.level.name}, {lesson.size} × {lesson.size}, seed {lesson.seed}"
  if lesson.task is some(task) { details.add(", all to {task.name}") }
  page.document(details, corner, body)
}
