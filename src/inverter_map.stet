// Draws the inverter's inputs, each joined to the names of its strings. Every string has a row to
// itself, so nothing overlaps however many there are.
import markup
import ./circuits { Circuit }
import ./drawing { Area, Block, Pixel, Style }
import ./report

const row_height = 36
const padding = 10
const wire_length = 120  // from a string's name to where its input's wires meet
const lead_length = 40   // from there to the inverter

// Text is centered on a wire by putting its baseline this far below.
const baseline_drop = 4

// Where each part is, from left to right.
data Columns { wire: Int, fuse: Int, joint: Int, input: Int, input_end: Int }

pub fn draw(in_use: [Circuit]) -> Block {
  var name_width = 0, input_width = Style.strong.width_of("Inverter")
  for circuit in in_use {
    input_width = max(input_width, Style.body.width_of(input_name(circuit)))
    for index in circuit.strings {
      name_width = max(name_width, Style.strong.width_of(report.string_name(index)))
    }
  }

  wire = name_width + padding
  joint = wire + wire_length
  input = joint + lead_length + padding
  input_end = input + input_width + 2 * padding
  columns = Columns { wire, fuse: (wire + joint) / 2, joint, input, input_end }

  // The first row is for the inverter's name.
  var parts = List<Html>(), height = row_height
  for circuit in in_use {
    parts.push(draw_circuit(circuit, columns, height))
    height += circuit.strings.size * row_height + padding
  }

  case = Area { left: input - padding, top: 0, right: input_end + padding, bottom: height }
  name_at = Pixel { x: (input + input_end) / 2, y: row_height / 2 + baseline_drop }
  name = drawing.text("Inverter", name_at, :strong, :middle)
  Block { width: case.right, height, svg: "{draw_box(case, "#eee")}{name}{parts}" }
}

fn input_name(circuit: Circuit) -> Text { "Input {circuit.input + 1}" }

fn draw_circuit(circuit: Circuit, columns: Columns, top: Int) -> Html {
  middle = top + circuit.strings.size * row_height / 2
  var parts = List<Html>()
  for row, index in circuit.strings {
    y = top + row * row_height + row_height / 2
    name_at = Pixel { x: columns.wire - padding, y: y + baseline_drop }
    parts.push(drawing.text(report.string_name(index), name_at, :strong, :end))

    path = "M {columns.wire} {y} L {columns.joint} {y} L {columns.joint} {middle} L {columns.input} {middle}"
    parts.push("<path d='{path}' fill='none' stroke='black' stroke-width='2'/>\n")
    if circuit.fuse is some(amps) { parts.push(draw_fuse(amps, Pixel { x: columns.fuse, y })) }
  }

  // Without a dot, lines that meet could be read as only crossing.
  if circuit.strings.size > 1 {
    parts.push("<circle cx='{columns.joint}' cy='{middle}' r='4'/>\n")
  }

  center = Pixel { x: (columns.input + columns.input_end) / 2, y: middle }
  terminal = Area {
    left: columns.input,
    top: middle - 12,
    right: columns.input_end,
    bottom: middle + 12,
  }

  name =
    drawing.text(input_name(circuit), Pixel { ..center, y: middle + baseline_drop }, :body, :middle)
  "{parts}{draw_box(terminal, "white")}{name}"
}

// The usual symbol, a box that the wire runs through, with its size above it.
fn draw_fuse(amps: Int, center: Pixel) -> Html {
  size = drawing.text(report.fuse_name(amps), Pixel { ..center, y: center.y - 10 }, :label, :middle)
  "{draw_box(Area.around(center, 16, 5), "none")}{size}"
}

fn draw_box(area: Area, fill: Str) -> Html {
  Area { left, top, right, bottom } = area
  """
    <rect x="{left}" y="{top}" width="{right - left}" height="{bottom - top}" fill="{fill}" stroke="black"/>

    """
}
