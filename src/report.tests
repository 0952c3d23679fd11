import ./old_plan
import ./samples { shed }

expect volts_up(599.99000001) == "600.00 V" and volts_up(600) == "600.00 V"
expect volts_down(200.00999999) == "200.00 V"
expect meters(1.004) == "1.00 m" and meters(1.005) == "1.01 m"

test "the voltage table has a row for each string" {
  expect voltages(old_plan.make(shed())).plain_text() == """
    Voltages
    String  Face   Input  Panels  Rated Voc  Voc at -10.0 °C  Rated Vmp  Vmp at 70.0 °C
    S1      Front      1       3   150.00 V         165.75 V   120.00 V         98.40 V
    S2      Front      1       3   150.00 V         165.75 V   120.00 V         98.40 V
    S3      Back       2       2   100.00 V         110.50 V    80.00 V         65.60 V
    The inverter takes 60.00 V to 200.00 V, which allows strings of 2 to 3 panels.

    """
}

test "panels are listed in wiring order" {
  expect wiring_order(old_plan.make(shed())).rows[1] == ["S2", "13.00 m", "80", "F3, F5, F6"]
}

test "an id with a comma is listed as one panel" {
  var work = shed()
  work.roof.panels[4].id = "row 3, left"
  expect wiring_order(old_plan.make(work)).rows[1][3] == `F3, "row 3, left", F6`
}

test "two ids with quotes aren't listed as one panel" {
  var work = shed()
  work.roof.panels[6].id = `"A`
  work.roof.panels[7].id = `B"`
  expect wiring_order(old_plan.make(work)).rows[2][3] == `"""A", "B"""`
}

test "an old plan that needs too many inputs is still measured" {
  var work = shed()
  work.equipment.inverter.inputs = 1
  compared = comparison(old_plan.make(work), old_plan.make(shed()))
  expect compared.rows[0] == ["Old (row by row)", "3", "2", "27.00 m", "127"]
  expect compared.notes[1] == "The old plan can't be built, since the inverter has only 1 input."
}
