import ./diagram
import ./equipment { Celsius, MaxAmps }
import ./old_plan
import ./plan { PanelString }
import ./samples { shed }

expect volts_up(599.99000001) == "600.00 V" and volts_up(600) == "600.00 V"
expect volts_down(200.00999999) == "200.00 V"
expect meters(1.004) == "1.00 m" and meters(1.005) == "1.01 m"

test "the voltage table has a row for each string" {
  expect voltages(old_plan.make(shed())).plain_text() == """
    Voltages
    String  Face   Input  Panels  Rated Voc  Voc at -10.0 °C  Rated Vmp  Vmp at 70.0 °C
    S1      Front      1       3   150.00 V         165.75 V   120.00 V         98.40 V
    S2      Front      1       3   150.00 V         165.75 V   120.00 V         98.40 V
    S3      Back       2       2   100.00 V         110.50 V    80.00 V         65.60 V
    A panel's Voc is 50.00 V at 25 °C, and changes by -0.300 percent per °C.
    A panel's Vmp is 40.00 V at 25 °C, and changes by -0.400 percent per °C.
    The inverter takes 60.00 V to 200.00 V, which allows strings of 2 to 3 panels.

    """
}

test "the tables and the diagram warn of every coldest temperature above freezing, and no other" {
  wiring = old_plan.make(shed())
  var figures = samples.limits(1, 9).equipment
  figures.cell_temperatures.hottest = 120
  for tenths in -1000..=1200 {
    figures.cell_temperatures.coldest = Celsius.units(tenths)
    limits = plan.Limits.checked(figures, 2, 3) else panic("these lengths suit any temperature")
    sited = Plan.checked(wiring.roof, limits, wiring.strings)

    warning = "The coldest temperature, {tenths / 10}.{tenths % 10} °C, is above freezing. "
      + "Check that no minus sign is missing."
    times = if tenths > 0 { 1 } else { 0 }
    (printed, drawn) = (text(sited, sited), diagram.svg("Test", sited, sited))
    expect printed.count("freezing") == times and drawn.count("freezing") == times
    expect printed.count("which allows strings of 2 to 3 panels.\n{warning}\n") == times
    expect drawn.count(">{warning}<") == times
  }
}

test "just the mixed inputs are named, in order, with all of their strings" {
  // Each panel is a string by itself.
  inputs: List<Size> = [9, 0, 0, 1, 9, 1, 9, 2]
  strings = List.filled_by(8, panel => PanelString { input: inputs[panel], panels: [panel] })
  layout = samples.grid_roof([[0, 0, 0, 0, 0], [], [0, 0, 0]])
  expect mixing_notes(Plan.checked(layout, samples.limits(1, 1, 10, 3), strings)) == [
    "Input 2 has strings from different faces: S4, S6.",
    "Input 10 has strings from different faces: S1, S5, S7.",
    "Keeping the faces apart would take 3 inputs.",
  ]
}

test "panels are listed in wiring order" {
  expect wiring_order(old_plan.make(shed())).rows[1] == ["S2", "13.00 m", "80", "F3, F5, F6"]
}

test "an id with a comma is listed as one panel" {
  var work = shed()
  work.roof.panels[4].id = "row 3, left"
  expect wiring_order(old_plan.make(work)).rows[1][3] == `F3, "row 3, left", F6`
}

test "two ids with quotes aren't listed as one panel" {
  var work = shed()
  work.roof.panels[6].id = `"A`
  work.roof.panels[7].id = `B"`
  expect wiring_order(old_plan.make(work)).rows[2][3] == `"""A", "B"""`
}

// Commas divide a list, except inside quotes, where a doubled quote stands for one.
fn read_list(line: Str) -> List<Text> {
  var ids = List<Text>(), id = "", is_quoted = false, follows_quote = false
  for char in line.chars {
    if char == '"' {
      if follows_quote and not is_quoted { id.push_char(char) }
      is_quoted = not is_quoted
    } else if char == ',' and not is_quoted {
      ids.push(id.trim())
      id.clear()
    } else {
      id.push_char(char)
    }

    follows_quote = char == '"'
  }

  ids.push(id.trim())
  ids
}

table Piece | spelling: Str {
  letter    | "a"
  comma     | ","
  divider   | ", b"
  quote     | `"`
}

test "the wiring order reads back as its panels' ids" (drawn: [(Piece, List<Piece>); 2]) {
  ids = drawn.map(((first, rest)) => first.spelling + rest.map(piece => piece.spelling).join(""))
  var work = shed()
  for index, id in ids { work.roof.panels[6 + index].id = id }
  expect read_list(wiring_order(old_plan.make(work)).rows[2][3]) == ids
}

test "an old plan that needs too many inputs is still measured" {
  var work = shed()
  work.equipment.inverter.inputs = 1
  compared = comparison(old_plan.make(work), old_plan.make(shed()))
  expect compared.rows[0] == ["Old (row by row)", "3", "2", "27.00 m", "127"]
  expect compared.notes[1] == "The old plan can't be built, since the inverter has only 1 input."
}

test "an old plan that would overload an input says so, unless it has too few inputs anyway" {
  (inputs, note) = each(
    (2, "The old plan can't be built, since it would overload an input."),
    (1, "The old plan can't be built, since the inverter has only 1 input."),
  )
  var work = shed()
  work.equipment.inverter.inputs = inputs
  work.equipment = samples.rated(work.equipment, 13.9, 25, :for_all(20))
  compared = comparison(old_plan.make(work), old_plan.make(shed()))
  expect compared.rows[0][2] == "2" and compared.notes[1..] == [note]
}

test "an old plan that fits on other inputs is given the fewest that it needs" {
  var work = shed()
  work.equipment.inverter.inputs = 3
  (max_amps, needed) = each((MaxAmps.for_all(20), "3"), (:for_each([20, 20, 40]), "2"))
  work.equipment = samples.rated(work.equipment, 13.9, 25, max_amps)
  compared = comparison(old_plan.make(work), old_plan.make(shed()))
  expect compared.rows[0][2] == needed and compared.notes.size == 1
}

expect amps_rounded_up(14.2625) == 14.27 and amps_rounded_up(37.5) == 37.5

test "the table of currents has a row for each input in use, in order" {
  // Each panel is a string by itself.
  inputs: List<Size> = [2, 0, 0, 0]
  strings = List.filled_by(4, panel => PanelString { input: inputs[panel], panels: [panel] })
  figures = samples.rated(samples.limits(1, 1, 3, 3).equipment, 13.9, 25, :for_each([60, 15, 20]))
  limits = plan.Limits.checked(figures, 1, 1) else panic("the voltages were made to fit")
  wiring = Plan.checked(samples.grid_roof([[0, 0, 0, 0]]), limits, strings)
  expect tables(wiring, wiring)[1].plain_text() == """
    Currents
    Input  Strings     Current    Limit  Fuse per string
        1  S2, S3, S4  52.13 A  60.00 A             25 A
        3  S1          17.38 A  20.00 A             none
    A panel's Isc is 13.90 A, counted at 125 percent, and its largest fuse is 25.00 A.

    """
}
