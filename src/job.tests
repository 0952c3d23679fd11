import ./equipment { Amps }
import ./samples { shed_file, with_currents }

fn complaint_about(contents: Str) -> Text {
  _ = Job.parse(contents) catch e { return "{e}" }
  "accepted"
}

// Returns the message for the shed's job file with one change.
fn complaint(from: Str, to: Str) -> Text { complaint_about(shed_file.replace(from, to)) }

test "each panel knows its face" {
  job = Job.parse(shed_file)
  expect job.roof.faces.map(face => face.name) == ["Front", "Back"]
  expect job.roof.panels_on(1) == [6, 7]
  expect job.roof.panels[5]
    == Panel { id: "F6", face: 0, center: Point { x: 1.5, y: 5 }, shade: 40 }
  expect job.equipment.cold_voc() == 55.25 and job.equipment.hot_vmp() == 32.8
}

test "names have to tell things apart" {
  expect complaint("B2", "F1") == "two panels have the id F1"
  expect complaint("Back", "Front") == "two faces are named Front"
  expect complaint("B2", " ").contains("can't be blank")
}

test "spaces that the diagram won't show don't tell names apart" {
  expect Job.parse(shed_file.replace("B2", "B1 ")) fails Mistake.repeated_panel("B1 ")
  expect Job.parse(shed_file.replace("Back", " Front")) fails Mistake.repeated_face(" Front")
  expect Job.parse(
    shed_file.replace("B1", "B 1").replace("B2", "B  1")
  ) fails Mistake.repeated_panel("B  1")
  expect complaint("B2", "B 1") == "accepted"
}

test "a pasted no-break space doesn't tell two ids apart" {
  expect Job.parse(shed_file.replace("B2", "B1\u{a0}")) fails Mistake.repeated_panel(_)
}

// Two ways to spell what a reader sees as one thing, as they'd be written in JSON.
table Twin         | plain: Str | odd: Str        | is_visible: Bool {
  letter           | "x"        | "x"             | true
  accent           | `\u00e9`   | `e\u0301`       | true
  split_accent     | `\u00e9`   | `e\u034f\u0301` | true
  ohm              | `\u03a9`   | `\u2126`        | true
  spaces           | " "        | "  "            | false
  no_break_space   | " "        | `\u00a0`        | false
  thin_space       | " "        | `\u2009`        | false
  zero_width_space | ""         | `\u200b`        | false
  soft_hyphen      | ""         | `\u00ad`        | false
  byte_order_mark  | ""         | `\ufeff`        | false
  direction_mark   | ""         | `\u200e`        | false
  controls         | `\u0001`   | `\u001b`        | false
  tab              | `\ufffd`   | `\t`            | false
  noncharacter     | `\ufffd`   | `\uffff`        | false
}

test "names are told apart by just what a reader can see" (twins: List<Twin>) {
  plain = twins.map(twin => twin.plain).join("")
  odd = twins.map(twin => twin.odd).join("")
  ids = shed_file.replace("B1", "B{plain}").replace("B2", "B{odd}")
  faces = shed_file.replace("Front", "{plain}F").replace("Back", "{odd}F")
  expect Job.parse(ids) fails Mistake.repeated_panel(_)
  expect Job.parse(faces) fails Mistake.repeated_face(_)

  is_visible = twins.any(twin => twin.is_visible)
  expect (complaint("B2", "B1{odd}") == "accepted") == is_visible
  expect complaint("B2", odd).contains("can't be blank") == not is_visible
}

test "panels may touch but not overlap" {
  expect complaint(`"B2", "x": 1.5`, `"B2", "x": 1.500`) == "accepted"
  expect complaint(`"B2", "x": 1.5`, `"B2", "x": 1.499`) == "panels B1 and B2 overlap"
  expect complaint(`"y": 5`, `"y": 4.999`) == "panels F3 and F5 overlap"
}

test "a figure that can't be right is refused by name" {
  expect complaint("-0.3", "0.3").contains("voc_coefficient")
  expect complaint(`"shade": 40`, `"shade": 101`).contains("faces[0].panels[1].shade")
  expect complaint(`"voc": 50`, `"voc": 39`).contains("vmp must be below voc")
  expect complaint(`"voc": 50`, `"voc": 50.001`).contains("panel.voc")
  expect complaint(`"coldest": -10`, `"coldest": 71`).contains("coldest is above hottest")
  expect complaint(`"inputs": 2`, `"inputs": 0`).contains("inverter.inputs")
  expect complaint(`"inputs": 2`, `"inputs": 2, "amps": 9`)
    .contains("line 5: the name at column 66")
}

test "a coefficient in the wrong unit is refused" {
  (field, typed) = each(("voc_coefficient", "-0.3"), ("vmp_coefficient", "-0.4"))

  // These are a fraction, volts a degree, millivolts a degree, and a blank that was filled with 0.
  slip = each("-0.003", "-0.134", "-134", "0")
  message = complaint(typed, slip)
  expect message.contains(field) and message.contains("must be in percent per °C")
}

test "a coefficient may be at either end of its range" {
  end = each("-0.15", "-1")
  expect complaint(`-0.3, "vmp_coefficient": -0.4`, "{end}, \"vmp_coefficient\": {end}")
    == "accepted"
  expect complaint("-0.3", each("-0.149", "-1.001")).contains("voc_coefficient")
}

test "other slips that would overload the inverter are refused" {
  expect complaint(`"voc": 50`, `"voc": 40`).contains("vmp must be below voc")
  expect complaint(`"max_volts": 200`, `"max_volts": 2000`) == "accepted"
  expect complaint(`"max_volts": 200`, `"max_volts": 2000.01`).contains("inverter.max_volts")
}

test "vmp has to stay below voc in the heat too" {
  figures = `40, "voc_coefficient": -0.3`
  expect complaint(figures, `40, "voc_coefficient": -0.765`).contains("vmp must stay below voc")
  expect complaint(figures, `40, "voc_coefficient": -0.764`) == "accepted"
}

test "a roof needs panels" {
  (start, _) = shed_file.cut_text(`"faces"`)
  expect Job.parse(start + `"faces": []}`) fails Mistake.no_panels
}

test "max_amps is one figure, or one for each input" {
  figures = Job.parse(with_currents()).equipment
  expect figures.panel.isc == 13.9 and figures.panel.max_fuse == 25
  expect figures.inverter.max_amps == :for_each([40, 20])
  expect Job.parse(with_currents(max_amps: "37.5")).equipment.inverter.max_amps == :for_all(37.5)
  expect complaint_about(with_currents(max_amps: each("[]", "[40]", "[40, 20, 20]")))
    .contains("max_amps must be one figure, or a list")
}

test "a list of limits has at most 12" {
  count = each(12, 13)
  contents = with_currents(max_amps: "{List.filled(count, 20)}")
    .replace(`"inputs": 2`, "\"inputs\": {count}")
  expect complaint_about(contents).contains(if count == 12 { "accepted" } else { "max_amps" })
}

test "the currents are given all together or not at all" {
  (isc, max_fuse, max_amps) = (each("", "10"), each("", "20"), each("", "30"))
  given = [isc, max_fuse, max_amps].count(value => value != "")
  expect complaint_about(with_currents(isc, max_fuse, max_amps))
    .contains(if given is 0 | 3 { "accepted" } else { "isc, max_fuse and max_amps must be given" })
}

test "a current may be at either end of its range" {
  amps = each("0.01", "1000")
  expect complaint_about(with_currents(amps, amps, each(amps, "[{amps}, {amps}]"))) == "accepted"
}

test "a bad current is refused by name" {
  bad = each("0", "-1", "1000.01", "13.901", "1e30", `"20"`, "true", "null", "\{}", "[[20], [20]]")
  expect complaint_about(with_currents(isc: bad)).contains("panel.isc")
  expect complaint_about(with_currents(max_fuse: bad)).contains("panel.max_fuse")
  expect complaint_about(with_currents(max_amps: bad)).contains("inverter.max_amps")
  expect complaint_about(with_currents(max_amps: "[20, {bad}]")).contains("inverter.max_amps")
}

// A figure as it's typed with its point one place to the left, and one to the right.
fn slips_of(amps: Amps) -> List<Text> { ["{amps.units}e-3", "{amps.units}e-1"] }

test "max_fuse is from 1 to 8 times isc, so a misplaced point in either is refused" (
  isc: Amps,
  max_fuse: Amps,
) {
  message = complaint_about(with_currents("{isc}", "{max_fuse}"))
  if max_fuse < isc or max_fuse > isc * 8 {
    expect message.contains("max_fuse must be from 1 to 8 times isc")
    return
  }

  expect message == "accepted"
  for slip in slips_of(isc) {
    expect complaint_about(with_currents(slip, "{max_fuse}")).contains("isc")
  }

  for slip in slips_of(max_fuse) {
    expect complaint_about(with_currents("{isc}", slip)).contains("max_fuse")
  }
}
