// Spells out all that a job should print, from just the parts that differ between jobs. It shares
// no code with the report. main.tests has a whole sheet, to show how one looks.
import ./job_files { Hundredths, JobFile }

pub data Sheet {
  lengths: (Int, Int),
  strings: List<StringRow>,        // from S1 on
  volts: Text? = none,             // every string's, if they aren't `usual_volts`
  voltage_notes: List<Text> = [],  // after those on the equipment
  inputs: List<InputRow> = [],
  old_plan: PlanRow,  // the new plan's row adds up the strings
  comparison_notes: List<Text> = [],
}

pub data StringRow { face: Text, panels: List<Text>, input: Int, cable: Int, penalty: Int = 0 }

pub data InputRow {
  input: Int,
  strings: Text,
  amps: Hundredths,
  limit: Hundredths,
  fuse: Int? = none,
}

pub data PlanRow { strings: Int, inputs: Int, cable: Int, penalty: Int = 0 }

pub fn string(face: Str, panels: Str, input: Int, cable: Int, penalty: Int = 0) -> StringRow {
  StringRow { face, panels: panels.split_text(", ").map(id => "{id}"), input, cable, penalty }
}

// A string's rated Voc, its Voc at -10 °C, its rated Vmp, and its Vmp at 70 °C.
const usual_volts: Map<Int, Text> = Map.of_pairs([
  (1, "50.00 V | 55.25 V | 40.00 V | 32.80 V"),
  (2, "100.00 V | 110.50 V | 80.00 V | 65.60 V"),
  (3, "150.00 V | 165.75 V | 120.00 V | 98.40 V"),
  (4, "200.00 V | 221.00 V | 160.00 V | 131.20 V"),
  (5, "250.00 V | 276.25 V | 200.00 V | 164.00 V"),
])

pub fn Sheet.printed_for(self, job: JobFile) -> Text {
  tables = [@voltages(job), @currents(job), @wiring_order(), @comparison()]
  tables.filter(lines => not lines.is_empty()).map(lines => lines.join("\n")).join("\n\n")
}

fn Sheet.voltages(self, job: JobFile) -> List<Text> {
  var rows: List<Text> = [
    "String | Face | Input | Panels | Rated Voc | Voc at {job.coldest} °C | Rated Vmp | Vmp at 70.0 °C",
  ]
  for index, row in @strings {
    volts = @volts else usual_volts[row.panels.size]
    rows.push("S{index + 1} | {row.face} | {row.input} | {row.panels.size} | {volts}")
  }

  notes: List<Text> = [
    "A panel's Voc is 50.00 V at 25 °C, and changes by -0.300 percent per °C.",
    "A panel's Vmp is 40.00 V at 25 °C, and changes by -0.400 percent per °C.",
    "The inverter takes {job.volts.0} V to {job.volts.1} V, "
      + "which allows strings of {@lengths.0} to {@lengths.1} panels.",
  ]
  lined_up("Voltages", "<<>>>>>>", rows) + notes + @voltage_notes
}

fn Sheet.currents(self, job: JobFile) -> List<Text> {
  currents = job.currents else return []
  var rows: List<Text> = ["Input | Strings | Current | Limit | Fuse per string"]
  for row in @inputs {
    fuse = row.fuse.map(amps => "{amps} A") else "none"
    rows.push("{row.input} | {row.strings} | {row.amps} A | {row.limit} A | {fuse}")
  }

  note = "A panel's Isc is {currents.isc} A, counted at 125 percent, "
    + "and its largest fuse is {currents.max_fuse} A."
  lined_up("Currents", "><>>>", rows) + [note]
}

fn Sheet.wiring_order(self) -> List<Text> {
  var rows: List<Text> = ["String | Cable | Shade penalty | Panels, from - to +"]
  for index, row in @strings {
    rows.push("S{index + 1} | {row.cable}.00 m | {row.penalty} | {row.panels.join(", ")}")
  }

  lined_up("Wiring order", "<>><", rows)
}

fn Sheet.comparison(self) -> List<Text> {
  new_plan = PlanRow {
    strings: @strings.size,
    inputs: Set.of(@strings.map(row => row.input)).size,
    cable: @strings.sum(row => row.cable),
    penalty: @strings.sum(row => row.penalty),
  }

  var rows: List<Text> = ["Plan | Strings | Inputs | Cable | Shade penalty"]
  for (name, row) in [("Old (row by row)", @old_plan), ("New", new_plan)] {
    rows.push("{name} | {row.strings} | {row.inputs} | {row.cable}.00 m | {row.penalty}")
  }

  note: Text = "A shade penalty of 100 is one panel's output, lost to shadier panels in series."
  lined_up("Comparison", "<>>>>", rows) + [note] + @comparison_notes
}

// Cells are divided by " | ". `sides` has a < for each column that's aligned left, and a > for
// right.
fn lined_up(title: Str, sides: Str, rows: [Text]) -> List<Text> {
  var widths = List.filled(sides.size, 0), lines: List<Text> = [title]
  for row in rows {
    for at, cell in row.split_text(" | ") { widths[at] = max(widths[at], cell.char_count()) }
  }

  for row in rows {
    var cells = List<Text>()
    for at, cell in row.split_text(" | ") {
      cells.push(
        if sides[at] == '<' { cell.pad_end(widths[at]) } else { cell.pad_start(widths[at]) }
      )
    }

    lines.push(cells.join("  ").trim_end())
  }

  lines
}
