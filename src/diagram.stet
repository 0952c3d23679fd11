// The sheet for the permitting clerk: each face's strings, a key, the inverter and the tables.
import markup
import ./circuits
import ./currents { Ratings }
import ./drawing { Block, Pixel, Style, line_of_text, stack }
import ./face_map
import ./inverter_map
import ./plan { Plan }
import ./report { Table }

const row_height = 22
const column_gap = 16

const key: List<Text> = [
  "Panels that are joined by a line are one string, wired in series from its - end to its + end.",
  "S2-5 is the fifth panel of string S2. Below that are the panel's id and its shade, also shown in gray.",
  "Both ends of a string run to the face's junction box, JB. Those runs are counted as cable but not drawn.",
]

const inverter_key =
  "Each string is joined to its input. A small box on its line is a fuse, of the size above it."

pub fn svg(title: Str, before: Plan, after: Plan) -> Text {
  var sections: List<Block> = [
    line_of_text("String diagram: {title}", :title),
    stack(key.map(line => line_of_text(line, :body)), 0),
  ]
  for index, face in after.roof.faces {
    picture = face_map.draw(after, index) else continue
    sections.push(stack([line_of_text("Face: {face.name}", :heading), picture], 4))
  }

  if Ratings.of(after.limits.equipment) is some(ratings) {
    picture = inverter_map.draw(circuits.of(after, ratings))
    heading = line_of_text("Inverter inputs", :heading)
    sections.push(stack([heading, line_of_text(inverter_key, :body), picture], 4))
  }

  for part in report.tables(before, after) { sections.push(draw_table(part)) }
  stack(sections, 24).sheet()
}

fn draw_table(part: Table) -> Block {
  headings = part.headings()
  var widths = headings.map(heading => Style.strong.width_of(heading))
  for row in part.rows {
    for column, cell in row {
      widths[column] = max(widths[column], Style.body.width_of(cell))
    }
  }

  var rows: List<Block> = [draw_row(part, widths, headings, :strong)]
  for row in part.rows { rows.push(draw_row(part, widths, row, :body)) }
  notes = part.notes.map(note => line_of_text(note, :body))
  stack([line_of_text(part.title, :heading), stack(rows, 0), stack(notes, 0)], 4)
}

fn draw_row(part: Table, widths: [Int], cells: [Text], style: Style) -> Block {
  var texts = List<Html>(), x = 0
  y = row_height - 6
  for column, cell in cells {
    if column > 0 { x += column_gap }
    texts.push(
      if part.columns[column].align is :right {
        drawing.text(cell, Pixel { x: x + widths[column], y }, style, :end)
      } else {
        drawing.text(cell, Pixel { x, y }, style)
      }
    )
    x += widths[column]
  }

  Block {
    width: x,
    height: row_height,
    svg: "{texts}<path d='M 0 {row_height} h {x}' stroke='#bbb'/>\n",
  }
}
