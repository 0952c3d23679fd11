// The tables that go with a plan.
import unicode { Align }
import ./apart
import ./circuits
import ./currents { ExactAmps, Ratings }
import ./equipment { Celsius, ExactVolts, PercentPerDegree, Volts }
import ./measure { Totals }
import ./plan { Plan }
import ./roof { Meters }

pub data Column { heading: Text, align: Align }
pub data Table { title: Text, columns: List<Column>, rows: List<List<Text>>, notes: List<Text> }

fn left(heading: Str) -> Column { Column { heading, align: :left } }
fn right(heading: Str) -> Column { Column { heading, align: :right } }

pub fn string_name(index: Int) -> Text { "S{index + 1}" }
fn string_names(indexes: [Int]) -> Text { indexes.map(index => string_name(index)).join(", ") }
pub fn fuse_name(amps: Int) -> Text { "{amps} A" }

// Each voltage is rounded toward the limit that it's checked against, so a string never looks safer
// than it is.
fn volts_up(volts: ExactVolts) -> Text { "{rounded_up(volts)} V" }
fn volts_down(volts: ExactVolts) -> Text { "{rounded_down(volts)} V" }
fn meters(length: Meters) -> Text { "{Hundredths.units((length.units + 5) / 10)} m" }

type Hundredths = Decimal(2)

fn rounded_up(volts: ExactVolts) -> Hundredths {
  claim 0 <= result.units * 1_000_000 - volts.units < 1_000_000

  Hundredths.units(volts.units.ceil_div(1_000_000))
}

fn rounded_down(volts: ExactVolts) -> Hundredths {
  claim 0 <= volts.units - result.units * 1_000_000 < 1_000_000

  Hundredths.units(volts.units.floor_div(1_000_000))
}

fn amps_rounded_up(amps: ExactAmps) -> Hundredths {
  claim 0 <= result.units * 100 - amps.units < 100

  Hundredths.units(amps.units.ceil_div(100))
}

// A coefficient in the wrong unit can look real, so the clerk needs these to check the datasheet.
fn panel_figure(name: Str, rated: Volts, coefficient: PercentPerDegree) -> Text {
  "A panel's {name} is {rated} V at 25 °C, and changes by {coefficient} percent per °C."
}

// A lost minus sign hides strings that overload the inverter. Warm sites exist, so it's only a
// warning.
fn freezing_notes(coldest: Celsius) -> List<Text> {
  if coldest <= 0 { return [] }
  ["The coldest temperature, {coldest} °C, is above freezing. Check that no minus sign is missing."]
}

fn mixed_input_note(wiring: Plan, input: Int) -> Text {
  names = string_names(wiring.strings_on(input))
  "Input {input + 1} has strings from different faces: {names}."
}

fn mixing_notes(wiring: Plan) -> List<Text> {
  if wiring.keeps_faces_apart() { return [] }

  var notes = wiring.mixed_inputs().map(input => mixed_input_note(wiring, input))
  notes.push("Keeping the faces apart would take {apart.sufficient_inputs(wiring)} inputs.")
  notes
}

fn voltages(wiring: Plan) -> Table {
  // The three notes on the equipment are followed by a warning just when it's above freezing.
  spec coldest = wiring.limits.equipment.cell_temperatures.coldest
  claim if coldest > 0 { result.notes[3].starts_with("The coldest temperature, ") }
  claim if coldest <= 0 { result.notes[3..] == mixing_notes(wiring) }

  figures = wiring.limits.equipment
  var rows = List<List<Text>>()
  for index, string in wiring.strings {
    length = string.panels.size
    rows.push([
      string_name(index),
      wiring.roof.face_of(string.panels[0]).name,
      "{string.input + 1}",
      "{length}",
      "{figures.panel.voc * length} V",
      volts_up(figures.cold_voc() * length),
      "{figures.panel.vmp * length} V",
      volts_down(figures.hot_vmp() * length),
    ])
  }

  Table {
    title: "Voltages",
    columns: [
      left("String"),
      left("Face"),
      right("Input"),
      right("Panels"),
      right("Rated Voc"),
      right("Voc at {figures.cell_temperatures.coldest} °C"),
      right("Rated Vmp"),
      right("Vmp at {figures.cell_temperatures.hottest} °C"),
    ],
    rows,
    notes: [
      panel_figure("Voc", figures.panel.voc, figures.panel.voc_coefficient),
      panel_figure("Vmp", figures.panel.vmp, figures.panel.vmp_coefficient),
      "The inverter takes {figures.inverter.min_volts} V to {figures.inverter.max_volts} V, "
        + "which allows strings of {wiring.limits.shortest} to {wiring.limits.longest} panels.",
    ]
      + freezing_notes(figures.cell_temperatures.coldest)
      + mixing_notes(wiring),
  }
}

fn input_currents(wiring: Plan, ratings: Ratings) -> Table {
  rows: List<List<Text>> = circuits.of(wiring, ratings).map(circuit => [
    "{circuit.input + 1}",
    string_names(circuit.strings),
    "{amps_rounded_up(circuit.current)} A",
    "{circuit.limit} A",
    circuit.fuse.map(amps => fuse_name(amps)) else "none",
  ])

  Table {
    title: "Currents",
    columns: [
      right("Input"),
      left("Strings"),
      right("Current"),
      right("Limit"),
      right("Fuse per string"),
    ],
    rows,
    notes: [
      "A panel's Isc is {ratings.isc} A, counted at 125 percent, "
        + "and its largest fuse is {ratings.max_fuse} A.",
    ],
  }
}

// Ids are quoted as in CSV, so that one never reads as two panels, or two as one.
fn as_listed(id: Str) -> Text {
  if id.has(',') or id.has('"') { `"` + id.replace(`"`, `""`) + `"` } else { id }
}

fn wiring_order(wiring: Plan) -> Table {
  var rows = List<List<Text>>()
  for index, string in wiring.strings {
    totals = Totals.of_string(wiring.roof, string.panels)
    ids = string.panels.map(panel => as_listed(wiring.roof.panels[panel].id)).join(", ")
    rows.push([string_name(index), meters(totals.cable), "{totals.shade_penalty}", ids])
  }

  Table {
    title: "Wiring order",
    columns: [left("String"), right("Cable"), right("Shade penalty"), left("Panels, from - to +")],
    rows,
    notes: [],
  }
}

fn comparison(before: Plan, after: Plan) -> Table {
  var notes: List<Text> = [
    "A shade penalty of 100 is one panel's output, lost to shadier panels in series.",
  ]
  input_count = before.limits.equipment.inverter.inputs
  if before.strings.any(string => string.input >= input_count) {
    inputs = input_count.with_noun("input", "inputs")
    notes.push("The old plan can't be built, since the inverter has only {inputs}.")
  } else if not before.fits_inverter() {
    notes.push("The old plan can't be built, since it would overload an input.")
  }

  if apart.only_old_must_mix(before, after) {
    notes.push("The old plan only fits by putting different faces on one input.")
  }

  Table {
    title: "Comparison",
    columns: [
      left("Plan"),
      right("Strings"),
      right("Inputs"),
      right("Cable"),
      right("Shade penalty"),
    ],
    rows: [summary("Old (row by row)", before), summary("New", after)],
    notes,
  }
}

fn summary(name: Str, wiring: Plan) -> List<Text> {
  totals = Totals.of(wiring.roof, wiring.strings)
  inputs = Set.of(wiring.strings.map(string => string.input))
  [name, "{wiring.strings.size}", "{inputs.size}", meters(totals.cable), "{totals.shade_penalty}"]
}

pub fn Table.headings(self) -> List<Text> { @columns.map(column => column.heading) }

fn Table.plain_text(self) -> Text {
  var lines: List<List<Text>> = [@headings()]
  lines.extend(@rows)
  body = unicode.format_table(lines, @columns.map(column => column.align))
  "{@title}\n{body}" + @notes.map(note => "{note}\n").join("")
}

pub fn tables(before: Plan, after: Plan) -> List<Table> {
  var parts: List<Table> = [voltages(after)]
  if Ratings.of(after.limits.equipment) is some(ratings) {
    parts.push(input_currents(after, ratings))
  }

  parts + [wiring_order(after), comparison(before, after)]
}

pub fn text(before: Plan, after: Plan) -> Text {
  tables(before, after).map(part => part.plain_text()).join("\n")
}
