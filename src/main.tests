// These tests run the real main, and the real Python, on a simulated machine.
import server/scenarios { CommandResult, check_all_or_nothing, read_file, run_command }
import ./end_to_end/job_files { JobFile, face }
import ./end_to_end/sheets { Sheet }
import ./samples { house_file, shed_file, with_currents }

pub fn with_job(contents: Str, scene: fn()) {
  scenarios.run(main, autostart: false, files: [("job", contents)], scene)
}

// The job prints just these tables, and their titles and notes are on the diagram too.
fn expect_tables(contents: Str, tables: Str, options: Str = "") {
  with_job(contents, () => {
    expect run_command("job plan.svg {options}") == CommandResult { stdout: "{tables}\n" }
    svg = read_file("plan.svg") else panic("no diagram was saved")
    for line in tables.lines() {
      if not line.is_empty() and not line.contains("  ") {
        expect svg.contains(">{line.replace("'", "&#39;")}<")
      }
    }
  })
}

pub fn expect_sheet(file: JobFile, sheet: Sheet, options: Str = "") {
  expect_tables(file.contents(), sheet.printed_for(file), options)
}

// The job gets a message with these words, and no tables or diagram. Its file stays as it was.
pub fn expect_no_plan(contents: Str, exit_code: u8, reason: Str) {
  with_job(contents, () => {
    outcome = run_command("job plan.svg")
    expect outcome.exit_code == exit_code and outcome.stderr.contains(reason)
    expect outcome.stdout == "" and read_file("plan.svg") is none and read_file("job") == contents
  })
}

test "both plans are compared" with scenarios {
  with_job(shed_file, () => {
    outcome = run_command("job plan.svg")
    expect outcome.exit_code == 0 and outcome.stdout.starts_with("Voltages\n")
    expect outcome.stdout.contains("""
      Plan              Strings  Inputs    Cable  Shade penalty
      Old (row by row)        3       2  27.00 m            127
      New                     3       2  29.00 m              7
      """)
  })
}

test "with no weight on shade, only cable counts" with scenarios {
  with_job(shed_file, () => {
    expect run_command("job plan.svg --shade-weight 0").stdout
      .contains("New                     3       2  27.00 m")
  })
}

test "a refused plan prints only the reason" with scenarios {
  with_job(shed_file.replace(`"min_volts": 60`, `"min_volts": 70`), () => {
    expect run_command("job plan.svg") == CommandResult {
      exit_code: 1,
      stderr: "stringer: the plan is refused: strings of 3 to 3 panels can't add up to the 2 on face Back\n",
    }

    expect read_file("plan.svg") is none
  })
}

test "a refusal gives the figures that caused it" with scenarios {
  (from, to, reason) = each(
    (
      `"min_volts": 60`,
      `"min_volts": 100`,
      "no string length suits the inverter: the heat needs at least 4, and the cold allows at most 3",
    ),
    (
      `"inputs": 2`,
      `"inputs": 1`,
      "no allowed strings fit the inverter (inputs: 1, equal strings per input: 2)",
    ),
  )
  with_job(shed_file.replace(from, to), () => {
    expect run_command("job plan.svg")
      == CommandResult { exit_code: 1, stderr: "stringer: the plan is refused: {reason}\n" }
  })
}

test "a refused job leaves an earlier diagram as it was" with scenarios {
  with_job(shed_file.replace(`"inputs": 2`, `"inputs": 1`), () => {
    scenarios.write_file("plan.svg", "earlier")
    expect run_command("job plan.svg").exit_code == 1 and read_file("plan.svg") == "earlier"
  })
}

test "bad input exits with 2" with scenarios {
  with_job(shed_file.replace("B2", "B1"), () => {
    expect run_command("job plan.svg")
      == CommandResult { exit_code: 2, stderr: "stringer: job: two panels have the id B1\n" }
    expect run_command("absent plan.svg").exit_code == 2
    expect run_command("job plan.svg --shade-weight -1").stderr.contains("--shade-weight")
  })
}

// These are the figures in README.md. A search that depended on the machine wouldn't keep to them.
test "the house always gets the same plan" with scenarios {
  with_job(house_file, () => {
    first = run_command("job first.svg")
    expect first.stdout.contains("""
      Old (row by row)        5       3  100.20 m            663
      New                     6       4   89.80 m            105
      """)
    expect run_command("job second.svg") == first
    expect read_file("second.svg") == read_file("first.svg")
  })
}

// This once got a string of 12, which would put over 653 V on the 600 V inverter.
test "a coefficient that's typed as a fraction gets no plan" with scenarios {
  with_job(house_file.replace("-0.27", "-0.003"), () => {
    outcome = run_command("job plan.svg")
    expect outcome.exit_code == 2 and outcome.stdout == "" and read_file("plan.svg") is none
    expect outcome.stderr.contains("equipment.panel.voc_coefficient")
  })
}

// By these figures, three working panels give 177 V at -10 °C, though only 166 V when they're idle.
test "figures that take a working string over the inverter's limit get no plan" with scenarios {
  crossed = shed_file.replace(`"vmp": 40`, `"vmp": 45`).replace("-0.4", "-0.9")
  with_job(crossed.replace(`60, "max_volts": 200`, `50, "max_volts": 170`), () => {
    outcome = run_command("job plan.svg")
    expect outcome.exit_code == 2 and outcome.stdout == "" and read_file("plan.svg") is none
    expect outcome.stderr.contains("vmp must stay below voc")
  })
}

test "the diagram shows the new plan and the tables" with scenarios {
  with_job(shed_file, () => {
    expect run_command("job plan.svg").exit_code == 0
    svg = read_file("plan.svg") else panic("no diagram was saved")
    for words in [
      "String diagram: Garden shed",
      "Face: Back",
      "S3-2",
      "F6",
      "110.50 V",
      "29.00 m",
    ] {
      expect svg.count(">{words}<") == 1
    }
  })
}

test "the diagram can't replace the job" with scenarios {
  with_job(shed_file, () => {
    expect run_command("job ./job").exit_code == 2 and read_file("job") == shed_file
  })
}

test "a diagram that can't be saved exits with 3" with scenarios {
  with_job(shed_file, () => {
    outcome = run_command("job absent/plan.svg")
    expect outcome.exit_code == 3 and outcome.stdout == ""
  })
}

test "a crash never leaves part of a diagram" with scenarios {
  with_job(shed_file, () => check_all_or_nothing("job plan.svg"))
}

fn job_file(faces: [Text], volts: (Int, Int), inputs: Int, per_input: Int) -> Text {
  """
    \{"title": "Test", "faces": [{faces.join(", ")}], "equipment": \{
    "panel": \{"voc": 50, "vmp": 40, "voc_coefficient": -0.3, "vmp_coefficient": -0.4},
    "inverter": \{"min_volts": {volts.0}, "max_volts": {volts.1}, "inputs": {inputs}, "strings_per_input": {per_input}},
    "cell_temperatures": \{"coldest": -10, "hottest": 70}}}
    """
}

test "the sheet repeats the panel's figures" with scenarios {
  faces = [face("Front", [0, 0, 3])]
  contents = job_file(faces, volts: (100, 600), inputs: 1, per_input: 1)
    .replace(`50, "vmp": 40`, `68.2, "vmp": 57.3`)
    .replace(`-0.3, "vmp_coefficient": -0.4`, `-0.167, "vmp_coefficient": -0.29`)
    .replace(`"coldest": -10`, `"coldest": -25`)
  expect_tables(contents, """
    Voltages
    String  Face   Input  Panels  Rated Voc  Voc at -25.0 °C  Rated Vmp  Vmp at 70.0 °C
    S1      Front      1       3   204.60 V         221.69 V   171.90 V        149.46 V
    A panel's Voc is 68.20 V at 25 °C, and changes by -0.167 percent per °C.
    A panel's Vmp is 57.30 V at 25 °C, and changes by -0.290 percent per °C.
    The inverter takes 100.00 V to 600.00 V, which allows strings of 3 to 8 panels.

    Wiring order
    String   Cable  Shade penalty  Panels, from - to +
    S1      8.00 m              6  F1, F2, F3

    Comparison
    Plan              Strings  Inputs   Cable  Shade penalty
    Old (row by row)        1       1  8.00 m              6
    New                     1       1  8.00 m              6
    A shade penalty of 100 is one panel's output, lost to shadier panels in series.
    """)
}

test "a face with two strings takes the stronger input, though it's the second" with scenarios {
  faces = [face("Front", [0, 0, 0, 0, 0, 0], columns: 6), face("Back", [0, 0, 0])]
  unrated = job_file(faces, volts: (60, 170), inputs: 2, per_input: 2)
  contents = with_currents(isc: "13.9", max_fuse: "25", max_amps: "[20, 40]", contents: unrated)
  expect_tables(contents, """
    Voltages
    String  Face   Input  Panels  Rated Voc  Voc at -10.0 °C  Rated Vmp  Vmp at 70.0 °C
    S1      Front      2       3   150.00 V         165.75 V   120.00 V         98.40 V
    S2      Front      2       3   150.00 V         165.75 V   120.00 V         98.40 V
    S3      Back       1       3   150.00 V         165.75 V   120.00 V         98.40 V
    A panel's Voc is 50.00 V at 25 °C, and changes by -0.300 percent per °C.
    A panel's Vmp is 40.00 V at 25 °C, and changes by -0.400 percent per °C.
    The inverter takes 60.00 V to 170.00 V, which allows strings of 2 to 3 panels.

    Currents
    Input  Strings  Current    Limit  Fuse per string
        1  S3       17.38 A  20.00 A             none
        2  S1, S2   34.75 A  40.00 A             none
    A panel's Isc is 13.90 A, counted at 125 percent, and its largest fuse is 25.00 A.

    Wiring order
    String    Cable  Shade penalty  Panels, from - to +
    S1       8.00 m              0  F1, F2, F3
    S2      14.00 m              0  F4, F5, F6
    S3       8.00 m              0  B1, B2, B3

    Comparison
    Plan              Strings  Inputs    Cable  Shade penalty
    Old (row by row)        3       2  30.00 m              0
    New                     3       2  30.00 m              0
    A shade penalty of 100 is one panel's output, lost to shadier panels in series.
    """)
}

test "strings may land on both the input's limit and the largest fuse" with scenarios {
  faces = [face("Front", [0, 0, 0, 0, 0, 0], columns: 6)]
  unrated = job_file(faces, volts: (60, 120), inputs: 1, per_input: 3)
  contents = with_currents(isc: "10", max_fuse: "25", max_amps: "37.5", contents: unrated)
  expect_tables(contents, """
    Voltages
    String  Face   Input  Panels  Rated Voc  Voc at -10.0 °C  Rated Vmp  Vmp at 70.0 °C
    S1      Front      1       2   100.00 V         110.50 V    80.00 V         65.60 V
    S2      Front      1       2   100.00 V         110.50 V    80.00 V         65.60 V
    S3      Front      1       2   100.00 V         110.50 V    80.00 V         65.60 V
    A panel's Voc is 50.00 V at 25 °C, and changes by -0.300 percent per °C.
    A panel's Vmp is 40.00 V at 25 °C, and changes by -0.400 percent per °C.
    The inverter takes 60.00 V to 120.00 V, which allows strings of 2 to 2 panels.

    Currents
    Input  Strings     Current    Limit  Fuse per string
        1  S1, S2, S3  37.50 A  37.50 A             none
    A panel's Isc is 10.00 A, counted at 125 percent, and its largest fuse is 25.00 A.

    Wiring order
    String    Cable  Shade penalty  Panels, from - to +
    S1       6.00 m              0  F1, F2
    S2      10.00 m              0  F3, F4
    S3      14.00 m              0  F5, F6

    Comparison
    Plan              Strings  Inputs    Cable  Shade penalty
    Old (row by row)        3       1  30.00 m              0
    New                     3       1  30.00 m              0
    A shade penalty of 100 is one panel's output, lost to shadier panels in series.
    """)
}

test "only the input with three strings has fuses" with scenarios {
  faces = [face("Front", [0, 0, 0, 0, 0, 0], columns: 6), face("Back", [0, 0, 0, 0])]
  unrated = job_file(faces, volts: (60, 120), inputs: 2, per_input: 4)
  contents = with_currents(isc: "9.6", max_fuse: "20", max_amps: "60", contents: unrated)
  expect_tables(contents, """
    Voltages
    String  Face   Input  Panels  Rated Voc  Voc at -10.0 °C  Rated Vmp  Vmp at 70.0 °C
    S1      Front      1       2   100.00 V         110.50 V    80.00 V         65.60 V
    S2      Front      1       2   100.00 V         110.50 V    80.00 V         65.60 V
    S3      Front      1       2   100.00 V         110.50 V    80.00 V         65.60 V
    S4      Back       2       2   100.00 V         110.50 V    80.00 V         65.60 V
    S5      Back       2       2   100.00 V         110.50 V    80.00 V         65.60 V
    A panel's Voc is 50.00 V at 25 °C, and changes by -0.300 percent per °C.
    A panel's Vmp is 40.00 V at 25 °C, and changes by -0.400 percent per °C.
    The inverter takes 60.00 V to 120.00 V, which allows strings of 2 to 2 panels.

    Currents
    Input  Strings     Current    Limit  Fuse per string
        1  S1, S2, S3  36.00 A  60.00 A             15 A
        2  S4, S5      24.00 A  60.00 A             none
    A panel's Isc is 9.60 A, counted at 125 percent, and its largest fuse is 20.00 A.

    Wiring order
    String    Cable  Shade penalty  Panels, from - to +
    S1       6.00 m              0  F1, F2
    S2      10.00 m              0  F3, F4
    S3      14.00 m              0  F5, F6
    S4       6.00 m              0  B1, B2
    S5      10.00 m              0  B3, B4

    Comparison
    Plan              Strings  Inputs    Cable  Shade penalty
    Old (row by row)        5       2  46.00 m              0
    New                     5       2  46.00 m              0
    A shade penalty of 100 is one panel's output, lost to shadier panels in series.
    """)
}

test "an input that's a fraction of an amp too weak stays empty" with scenarios {
  faces = [face("Front", [0, 0, 0, 20, 20, 20], columns: 6)]
  unrated = job_file(faces, volts: (60, 170), inputs: 3, per_input: 2)
  contents =
    with_currents(isc: "11.41", max_fuse: "20", max_amps: "[14.26, 14.27, 20]", contents: unrated)
  expect_tables(contents, """
    Voltages
    String  Face   Input  Panels  Rated Voc  Voc at -10.0 °C  Rated Vmp  Vmp at 70.0 °C
    S1      Front      2       3   150.00 V         165.75 V   120.00 V         98.40 V
    S2      Front      3       3   150.00 V         165.75 V   120.00 V         98.40 V
    A panel's Voc is 50.00 V at 25 °C, and changes by -0.300 percent per °C.
    A panel's Vmp is 40.00 V at 25 °C, and changes by -0.400 percent per °C.
    The inverter takes 60.00 V to 170.00 V, which allows strings of 2 to 3 panels.

    Currents
    Input  Strings  Current    Limit  Fuse per string
        2  S1       14.27 A  14.27 A             none
        3  S2       14.27 A  20.00 A             none
    A panel's Isc is 11.41 A, counted at 125 percent, and its largest fuse is 20.00 A.

    Wiring order
    String    Cable  Shade penalty  Panels, from - to +
    S1       8.00 m              0  F1, F2, F3
    S2      14.00 m              0  F4, F5, F6

    Comparison
    Plan              Strings  Inputs    Cable  Shade penalty
    Old (row by row)        2       2  22.00 m              0
    New                     2       2  22.00 m              0
    A shade penalty of 100 is one panel's output, lost to shadier panels in series.
    """)
}

test "faces share the input that has the room" with scenarios {
  faces = [face("Front", [0, 0, 0, 0]), face("Back", [0, 0]), face("Garage", [0, 0, 0, 0])]
  unrated = job_file(faces, volts: (60, 230), inputs: 2, per_input: 3)
  contents = with_currents(isc: "13.9", max_fuse: "25", max_amps: "[20, 40]", contents: unrated)
  expect_tables(contents, """
    Voltages
    String  Face    Input  Panels  Rated Voc  Voc at -10.0 °C  Rated Vmp  Vmp at 70.0 °C
    S1      Front       2       4   200.00 V         221.00 V   160.00 V        131.20 V
    S2      Back        1       2   100.00 V         110.50 V    80.00 V         65.60 V
    S3      Garage      2       4   200.00 V         221.00 V   160.00 V        131.20 V
    A panel's Voc is 50.00 V at 25 °C, and changes by -0.300 percent per °C.
    A panel's Vmp is 40.00 V at 25 °C, and changes by -0.400 percent per °C.
    The inverter takes 60.00 V to 230.00 V, which allows strings of 2 to 4 panels.
    Input 2 has strings from different faces: S1, S3.
    Keeping the faces apart would take 3 inputs.

    Currents
    Input  Strings  Current    Limit  Fuse per string
        1  S2       17.38 A  20.00 A             none
        2  S1, S3   34.75 A  40.00 A             none
    A panel's Isc is 13.90 A, counted at 125 percent, and its largest fuse is 25.00 A.

    Wiring order
    String    Cable  Shade penalty  Panels, from - to +
    S1      10.00 m              0  F1, F2, F3, F4
    S2       6.00 m              0  B1, B2
    S3      10.00 m              0  G1, G2, G3, G4

    Comparison
    Plan              Strings  Inputs    Cable  Shade penalty
    Old (row by row)        3       2  26.00 m              0
    New                     3       2  26.00 m              0
    A shade penalty of 100 is one panel's output, lost to shadier panels in series.
    """)
}

test "the comparison says when the old plan would overload an input" with scenarios {
  faces = [face("Front", [0, 0, 0, 0, 0, 0, 0, 0, 0, 0], columns: 10)]
  unrated = job_file(faces, volts: (30, 170), inputs: 2, per_input: 3)
  contents = with_currents(isc: "13.9", max_fuse: "25", max_amps: "[60, 20]", contents: unrated)
  expect_tables(contents, """
    Voltages
    String  Face   Input  Panels  Rated Voc  Voc at -10.0 °C  Rated Vmp  Vmp at 70.0 °C
    S1      Front      2       1    50.00 V          55.25 V    40.00 V         32.80 V
    S2      Front      1       3   150.00 V         165.75 V   120.00 V         98.40 V
    S3      Front      1       3   150.00 V         165.75 V   120.00 V         98.40 V
    S4      Front      1       3   150.00 V         165.75 V   120.00 V         98.40 V
    A panel's Voc is 50.00 V at 25 °C, and changes by -0.300 percent per °C.
    A panel's Vmp is 40.00 V at 25 °C, and changes by -0.400 percent per °C.
    The inverter takes 30.00 V to 170.00 V, which allows strings of 1 to 3 panels.

    Currents
    Input  Strings     Current    Limit  Fuse per string
        1  S2, S3, S4  52.13 A  60.00 A             25 A
        2  S1          17.38 A  20.00 A             none
    A panel's Isc is 13.90 A, counted at 125 percent, and its largest fuse is 25.00 A.

    Wiring order
    String    Cable  Shade penalty  Panels, from - to +
    S1       4.00 m              0  F1
    S2      10.00 m              0  F2, F3, F4
    S3      16.00 m              0  F5, F6, F7
    S4      22.00 m              0  F8, F9, F10

    Comparison
    Plan              Strings  Inputs    Cable  Shade penalty
    Old (row by row)        4       2  62.00 m              0
    New                     4       2  52.00 m              0
    A shade penalty of 100 is one panel's output, lost to shadier panels in series.
    The old plan can't be built, since it would overload an input.
    """)
}

test "an input's room is less if no fuse will do" with scenarios {
  faces = [face("Front", [0, 0, 0, 0, 0, 0], columns: 6)]
  unrated = job_file(faces, volts: (60, 120), inputs: 2, per_input: 3)
  contents = with_currents(isc: "13.9", max_fuse: "20", max_amps: "[60, 15]", contents: unrated)
  with_job(contents, () => {
    outcome = run_command("job plan.svg")
    expect outcome.exit_code == 1 and outcome.stdout == "" and read_file("plan.svg") is none
    expect outcome.stderr.contains("(room for strings: 2, 0)")
  })
}

test "a list of limits needs one for each input" with scenarios {
  faces = [face("Front", [0, 0, 0])]
  unrated = job_file(faces, volts: (60, 170), inputs: 3, per_input: 2)
  contents = with_currents(isc: "13.9", max_fuse: "25", max_amps: "[40, 20]", contents: unrated)
  with_job(contents, () => {
    outcome = run_command("job plan.svg")
    expect outcome.exit_code == 2 and outcome.stdout == "" and read_file("plan.svg") is none
    expect outcome.stderr.contains("max_amps")
  })
}

test "the diagram draws the inverter, with a fuse for each string that needs one" with scenarios {
  faces = [face("Front", [0, 0, 0, 0, 0, 0]), face("Back", [0, 0])]
  unrated = job_file(faces, volts: (60, 120), inputs: 3, per_input: 3)
  with_job(
    with_currents(isc: "9.6", max_fuse: "20", max_amps: "[10, 20, 60]", contents: unrated),
    () => {
      expect run_command("job plan.svg").exit_code == 0
      (_, some(below)) =
        (read_file("plan.svg") else "").cut_text(">Inverter<") else panic("no inverter")
      (picture, _) = below.cut_text(">Voltages<")
      expect ["Input 1", "Input 2", "Input 3", "S1", "S4", "15 A"].map(
        words => picture.count(">{words}<")
      ) == [0, 1, 1, 1, 1, 3]
    },
  )
}

test "without currents, the diagram has no inverter" with scenarios {
  with_job(shed_file, () => {
    expect run_command("job plan.svg").exit_code == 0
    expect read_file("plan.svg") is some(svg) and not svg.contains("Inverter")
  })
}

test "four strings go two and two, with no fuses" with scenarios {
  faces = [face("Front", [0, 0, 10, 10, 20, 20, 30, 30], columns: 2)]
  unrated = job_file(faces, volts: (60, 120), inputs: 2, per_input: 3)
  contents = with_currents(isc: "13.9", max_fuse: "25", max_amps: "60", contents: unrated)
  expect_tables(contents, """
    Voltages
    String  Face   Input  Panels  Rated Voc  Voc at -10.0 °C  Rated Vmp  Vmp at 70.0 °C
    S1      Front      1       2   100.00 V         110.50 V    80.00 V         65.60 V
    S2      Front      1       2   100.00 V         110.50 V    80.00 V         65.60 V
    S3      Front      2       2   100.00 V         110.50 V    80.00 V         65.60 V
    S4      Front      2       2   100.00 V         110.50 V    80.00 V         65.60 V
    A panel's Voc is 50.00 V at 25 °C, and changes by -0.300 percent per °C.
    A panel's Vmp is 40.00 V at 25 °C, and changes by -0.400 percent per °C.
    The inverter takes 60.00 V to 120.00 V, which allows strings of 2 to 2 panels.

    Currents
    Input  Strings  Current    Limit  Fuse per string
        1  S1, S2   34.75 A  60.00 A             none
        2  S3, S4   34.75 A  60.00 A             none
    A panel's Isc is 13.90 A, counted at 125 percent, and its largest fuse is 25.00 A.

    Wiring order
    String    Cable  Shade penalty  Panels, from - to +
    S1       6.00 m              0  F1, F2
    S2      10.00 m              0  F3, F4
    S3      14.00 m              0  F5, F6
    S4      18.00 m              0  F7, F8

    Comparison
    Plan              Strings  Inputs    Cable  Shade penalty
    Old (row by row)        4       2  48.00 m              0
    New                     4       2  48.00 m              0
    A shade penalty of 100 is one panel's output, lost to shadier panels in series.
    """)
}

test "moved strings go with like shade" with scenarios {
  faces = [face("Front", [40, 40, 0, 0, 30, 30, 10, 10], columns: 2)]
  unrated = job_file(faces, volts: (60, 120), inputs: 2, per_input: 3)
  contents = with_currents(isc: "13.9", max_fuse: "25", max_amps: "[40, 60]", contents: unrated)
  expect_tables(contents, """
    Voltages
    String  Face   Input  Panels  Rated Voc  Voc at -10.0 °C  Rated Vmp  Vmp at 70.0 °C
    S1      Front      1       2   100.00 V         110.50 V    80.00 V         65.60 V
    S2      Front      2       2   100.00 V         110.50 V    80.00 V         65.60 V
    S3      Front      1       2   100.00 V         110.50 V    80.00 V         65.60 V
    S4      Front      2       2   100.00 V         110.50 V    80.00 V         65.60 V
    A panel's Voc is 50.00 V at 25 °C, and changes by -0.300 percent per °C.
    A panel's Vmp is 40.00 V at 25 °C, and changes by -0.400 percent per °C.
    The inverter takes 60.00 V to 120.00 V, which allows strings of 2 to 2 panels.

    Currents
    Input  Strings  Current    Limit  Fuse per string
        1  S1, S3   34.75 A  40.00 A             none
        2  S2, S4   34.75 A  60.00 A             none
    A panel's Isc is 13.90 A, counted at 125 percent, and its largest fuse is 25.00 A.

    Wiring order
    String    Cable  Shade penalty  Panels, from - to +
    S1       6.00 m              0  F1, F2
    S2      10.00 m              0  F3, F4
    S3      14.00 m              0  F5, F6
    S4      18.00 m              0  F7, F8

    Comparison
    Plan              Strings  Inputs    Cable  Shade penalty
    Old (row by row)        4       2  48.00 m              0
    New                     4       2  48.00 m              0
    A shade penalty of 100 is one panel's output, lost to shadier panels in series.
    """)
}

test "moved strings of equal shade go by number" with scenarios {
  faces = [face("Front", [10, 10, 10, 10, 10, 10, 0, 0], columns: 2)]
  unrated = job_file(faces, volts: (60, 120), inputs: 2, per_input: 3)
  contents = with_currents(isc: "13.9", max_fuse: "25", max_amps: "60", contents: unrated)
  expect_tables(contents, """
    Voltages
    String  Face   Input  Panels  Rated Voc  Voc at -10.0 °C  Rated Vmp  Vmp at 70.0 °C
    S1      Front      1       2   100.00 V         110.50 V    80.00 V         65.60 V
    S2      Front      2       2   100.00 V         110.50 V    80.00 V         65.60 V
    S3      Front      2       2   100.00 V         110.50 V    80.00 V         65.60 V
    S4      Front      1       2   100.00 V         110.50 V    80.00 V         65.60 V
    A panel's Voc is 50.00 V at 25 °C, and changes by -0.300 percent per °C.
    A panel's Vmp is 40.00 V at 25 °C, and changes by -0.400 percent per °C.
    The inverter takes 60.00 V to 120.00 V, which allows strings of 2 to 2 panels.

    Currents
    Input  Strings  Current    Limit  Fuse per string
        1  S1, S4   34.75 A  60.00 A             none
        2  S2, S3   34.75 A  60.00 A             none
    A panel's Isc is 13.90 A, counted at 125 percent, and its largest fuse is 25.00 A.

    Wiring order
    String    Cable  Shade penalty  Panels, from - to +
    S1       6.00 m              0  F1, F2
    S2      10.00 m              0  F3, F4
    S3      14.00 m              0  F5, F6
    S4      18.00 m              0  F7, F8

    Comparison
    Plan              Strings  Inputs    Cable  Shade penalty
    Old (row by row)        4       2  48.00 m              0
    New                     4       2  48.00 m              0
    A shade penalty of 100 is one panel's output, lost to shadier panels in series.
    """)
}

test "strings are moved to save just one fuse" with scenarios {
  faces = [face("Front", [40, 40, 30, 30, 20, 20, 10, 10, 0, 0], columns: 2)]
  unrated = job_file(faces, volts: (60, 120), inputs: 2, per_input: 4)
  contents = with_currents(isc: "13.9", max_fuse: "25", max_amps: "72", contents: unrated)
  expect_tables(contents, """
    Voltages
    String  Face   Input  Panels  Rated Voc  Voc at -10.0 °C  Rated Vmp  Vmp at 70.0 °C
    S1      Front      1       2   100.00 V         110.50 V    80.00 V         65.60 V
    S2      Front      1       2   100.00 V         110.50 V    80.00 V         65.60 V
    S3      Front      2       2   100.00 V         110.50 V    80.00 V         65.60 V
    S4      Front      2       2   100.00 V         110.50 V    80.00 V         65.60 V
    S5      Front      2       2   100.00 V         110.50 V    80.00 V         65.60 V
    A panel's Voc is 50.00 V at 25 °C, and changes by -0.300 percent per °C.
    A panel's Vmp is 40.00 V at 25 °C, and changes by -0.400 percent per °C.
    The inverter takes 60.00 V to 120.00 V, which allows strings of 2 to 2 panels.

    Currents
    Input  Strings     Current    Limit  Fuse per string
        1  S1, S2      34.75 A  72.00 A             none
        2  S3, S4, S5  52.13 A  72.00 A             25 A
    A panel's Isc is 13.90 A, counted at 125 percent, and its largest fuse is 25.00 A.

    Wiring order
    String    Cable  Shade penalty  Panels, from - to +
    S1       6.00 m              0  F1, F2
    S2      10.00 m              0  F3, F4
    S3      14.00 m              0  F5, F6
    S4      18.00 m              0  F7, F8
    S5      22.00 m              0  F9, F10

    Comparison
    Plan              Strings  Inputs    Cable  Shade penalty
    Old (row by row)        5       2  70.00 m              0
    New                     5       2  70.00 m              0
    A shade penalty of 100 is one panel's output, lost to shadier panels in series.
    """)
}

test "four and two take fewer fuses than three and three" with scenarios {
  faces = [face("Front", [0, 0, 10, 10, 20, 20, 30, 30, 40, 40, 50, 50], columns: 2)]
  unrated = job_file(faces, volts: (60, 120), inputs: 2, per_input: 6)
  contents = with_currents(isc: "13.9", max_fuse: "25", max_amps: "110", contents: unrated)
  expect_tables(contents, """
    Voltages
    String  Face   Input  Panels  Rated Voc  Voc at -10.0 °C  Rated Vmp  Vmp at 70.0 °C
    S1      Front      1       2   100.00 V         110.50 V    80.00 V         65.60 V
    S2      Front      1       2   100.00 V         110.50 V    80.00 V         65.60 V
    S3      Front      1       2   100.00 V         110.50 V    80.00 V         65.60 V
    S4      Front      1       2   100.00 V         110.50 V    80.00 V         65.60 V
    S5      Front      2       2   100.00 V         110.50 V    80.00 V         65.60 V
    S6      Front      2       2   100.00 V         110.50 V    80.00 V         65.60 V
    A panel's Voc is 50.00 V at 25 °C, and changes by -0.300 percent per °C.
    A panel's Vmp is 40.00 V at 25 °C, and changes by -0.400 percent per °C.
    The inverter takes 60.00 V to 120.00 V, which allows strings of 2 to 2 panels.

    Currents
    Input  Strings         Current     Limit  Fuse per string
        1  S1, S2, S3, S4  69.50 A  110.00 A             25 A
        2  S5, S6          34.75 A  110.00 A             none
    A panel's Isc is 13.90 A, counted at 125 percent, and its largest fuse is 25.00 A.

    Wiring order
    String    Cable  Shade penalty  Panels, from - to +
    S1       6.00 m              0  F1, F2
    S2      10.00 m              0  F3, F4
    S3      14.00 m              0  F5, F6
    S4      18.00 m              0  F7, F8
    S5      22.00 m              0  F9, F10
    S6      26.00 m              0  F11, F12

    Comparison
    Plan              Strings  Inputs    Cable  Shade penalty
    Old (row by row)        6       1  96.00 m              0
    New                     6       2  96.00 m              0
    A shade penalty of 100 is one panel's output, lost to shadier panels in series.
    """)
}

test "a face's strings are moved among its own inputs" with scenarios {
  faces = [
    face("Front", [0, 0, 10, 10, 20, 20, 30, 30], columns: 2),
    face("Porch", [40, 40, 50, 50], columns: 2),
  ]
  unrated = job_file(faces, volts: (60, 120), inputs: 3, per_input: 3)
  contents = with_currents(isc: "13.9", max_fuse: "25", max_amps: "60", contents: unrated)
  expect_tables(contents, """
    Voltages
    String  Face   Input  Panels  Rated Voc  Voc at -10.0 °C  Rated Vmp  Vmp at 70.0 °C
    S1      Front      1       2   100.00 V         110.50 V    80.00 V         65.60 V
    S2      Front      1       2   100.00 V         110.50 V    80.00 V         65.60 V
    S3      Front      2       2   100.00 V         110.50 V    80.00 V         65.60 V
    S4      Front      2       2   100.00 V         110.50 V    80.00 V         65.60 V
    S5      Porch      3       2   100.00 V         110.50 V    80.00 V         65.60 V
    S6      Porch      3       2   100.00 V         110.50 V    80.00 V         65.60 V
    A panel's Voc is 50.00 V at 25 °C, and changes by -0.300 percent per °C.
    A panel's Vmp is 40.00 V at 25 °C, and changes by -0.400 percent per °C.
    The inverter takes 60.00 V to 120.00 V, which allows strings of 2 to 2 panels.

    Currents
    Input  Strings  Current    Limit  Fuse per string
        1  S1, S2   34.75 A  60.00 A             none
        2  S3, S4   34.75 A  60.00 A             none
        3  S5, S6   34.75 A  60.00 A             none
    A panel's Isc is 13.90 A, counted at 125 percent, and its largest fuse is 25.00 A.

    Wiring order
    String    Cable  Shade penalty  Panels, from - to +
    S1       6.00 m              0  F1, F2
    S2      10.00 m              0  F3, F4
    S3      14.00 m              0  F5, F6
    S4      18.00 m              0  F7, F8
    S5       6.00 m              0  P1, P2
    S6      10.00 m              0  P3, P4

    Comparison
    Plan              Strings  Inputs    Cable  Shade penalty
    Old (row by row)        6       2  64.00 m              0
    New                     6       3  64.00 m              0
    A shade penalty of 100 is one panel's output, lost to shadier panels in series.
    """)
}

test "strings stay where no fuse can be saved" with scenarios {
  faces = [face("Front", [0, 0, 10, 10, 20, 20, 30, 30, 40, 40, 50, 50], columns: 2)]
  unrated = job_file(faces, volts: (60, 120), inputs: 2, per_input: 4)
  contents = with_currents(isc: "13.9", max_fuse: "25", max_amps: "72", contents: unrated)
  expect_tables(contents, """
    Voltages
    String  Face   Input  Panels  Rated Voc  Voc at -10.0 °C  Rated Vmp  Vmp at 70.0 °C
    S1      Front      1       2   100.00 V         110.50 V    80.00 V         65.60 V
    S2      Front      1       2   100.00 V         110.50 V    80.00 V         65.60 V
    S3      Front      1       2   100.00 V         110.50 V    80.00 V         65.60 V
    S4      Front      1       2   100.00 V         110.50 V    80.00 V         65.60 V
    S5      Front      2       2   100.00 V         110.50 V    80.00 V         65.60 V
    S6      Front      2       2   100.00 V         110.50 V    80.00 V         65.60 V
    A panel's Voc is 50.00 V at 25 °C, and changes by -0.300 percent per °C.
    A panel's Vmp is 40.00 V at 25 °C, and changes by -0.400 percent per °C.
    The inverter takes 60.00 V to 120.00 V, which allows strings of 2 to 2 panels.

    Currents
    Input  Strings         Current    Limit  Fuse per string
        1  S1, S2, S3, S4  69.50 A  72.00 A             25 A
        2  S5, S6          34.75 A  72.00 A             none
    A panel's Isc is 13.90 A, counted at 125 percent, and its largest fuse is 25.00 A.

    Wiring order
    String    Cable  Shade penalty  Panels, from - to +
    S1       6.00 m              0  F1, F2
    S2      10.00 m              0  F3, F4
    S3      14.00 m              0  F5, F6
    S4      18.00 m              0  F7, F8
    S5      22.00 m              0  F9, F10
    S6      26.00 m              0  F11, F12

    Comparison
    Plan              Strings  Inputs    Cable  Shade penalty
    Old (row by row)        6       2  96.00 m              0
    New                     6       2  96.00 m              0
    A shade penalty of 100 is one panel's output, lost to shadier panels in series.
    """)
}

test "strings stay where none needs a fuse" with scenarios {
  faces = [face("Front", [0, 0, 10, 10, 20, 20, 30, 30], columns: 2)]
  unrated = job_file(faces, volts: (60, 120), inputs: 2, per_input: 3)
  contents = with_currents(isc: "10", max_fuse: "25", max_amps: "60", contents: unrated)
  expect_tables(contents, """
    Voltages
    String  Face   Input  Panels  Rated Voc  Voc at -10.0 °C  Rated Vmp  Vmp at 70.0 °C
    S1      Front      1       2   100.00 V         110.50 V    80.00 V         65.60 V
    S2      Front      1       2   100.00 V         110.50 V    80.00 V         65.60 V
    S3      Front      1       2   100.00 V         110.50 V    80.00 V         65.60 V
    S4      Front      2       2   100.00 V         110.50 V    80.00 V         65.60 V
    A panel's Voc is 50.00 V at 25 °C, and changes by -0.300 percent per °C.
    A panel's Vmp is 40.00 V at 25 °C, and changes by -0.400 percent per °C.
    The inverter takes 60.00 V to 120.00 V, which allows strings of 2 to 2 panels.

    Currents
    Input  Strings     Current    Limit  Fuse per string
        1  S1, S2, S3  37.50 A  60.00 A             none
        2  S4          12.50 A  60.00 A             none
    A panel's Isc is 10.00 A, counted at 125 percent, and its largest fuse is 25.00 A.

    Wiring order
    String    Cable  Shade penalty  Panels, from - to +
    S1       6.00 m              0  F1, F2
    S2      10.00 m              0  F3, F4
    S3      14.00 m              0  F5, F6
    S4      18.00 m              0  F7, F8

    Comparison
    Plan              Strings  Inputs    Cable  Shade penalty
    Old (row by row)        4       2  48.00 m              0
    New                     4       2  48.00 m              0
    A shade penalty of 100 is one panel's output, lost to shadier panels in series.
    """)
}

test "a coldest temperature above freezing is planned for, with a warning" with scenarios {
  faces = [face("Front", [0, 0, 40, 40], columns: 2)]
  unrated = job_file(faces, volts: (60, 120), inputs: 2, per_input: 3)
  contents = with_currents(isc: "15", max_fuse: "15", max_amps: "60", contents: unrated)
  expect_tables(contents.replace(`"coldest": -10`, `"coldest": 12`), """
    Voltages
    String  Face   Input  Panels  Rated Voc  Voc at 12.0 °C  Rated Vmp  Vmp at 70.0 °C
    S1      Front      1       2   100.00 V        103.90 V    80.00 V         65.60 V
    S2      Front      2       2   100.00 V        103.90 V    80.00 V         65.60 V
    A panel's Voc is 50.00 V at 25 °C, and changes by -0.300 percent per °C.
    A panel's Vmp is 40.00 V at 25 °C, and changes by -0.400 percent per °C.
    The inverter takes 60.00 V to 120.00 V, which allows strings of 2 to 2 panels.
    The coldest temperature, 12.0 °C, is above freezing. Check that no minus sign is missing.

    Currents
    Input  Strings  Current    Limit  Fuse per string
        1  S1       18.75 A  60.00 A             none
        2  S2       18.75 A  60.00 A             none
    A panel's Isc is 15.00 A, counted at 125 percent, and its largest fuse is 15.00 A.

    Wiring order
    String    Cable  Shade penalty  Panels, from - to +
    S1       6.00 m              0  F1, F2
    S2      10.00 m              0  F3, F4

    Comparison
    Plan              Strings  Inputs    Cable  Shade penalty
    Old (row by row)        2       2  16.00 m              0
    New                     2       2  16.00 m              0
    A shade penalty of 100 is one panel's output, lost to shadier panels in series.
    """)
}

test "the warning starts just above freezing, and comes before the mixed inputs" with scenarios {
  faces = [face("Front", [0, 0]), face("Back", [10, 10])]
  contents = job_file(faces, volts: (60, 120), inputs: 1, per_input: 2)
  expect_tables(contents.replace(`"coldest": -10`, `"coldest": 0.1`), """
    Voltages
    String  Face   Input  Panels  Rated Voc  Voc at 0.1 °C  Rated Vmp  Vmp at 70.0 °C
    S1      Front      1       2   100.00 V       107.47 V    80.00 V         65.60 V
    S2      Back       1       2   100.00 V       107.47 V    80.00 V         65.60 V
    A panel's Voc is 50.00 V at 25 °C, and changes by -0.300 percent per °C.
    A panel's Vmp is 40.00 V at 25 °C, and changes by -0.400 percent per °C.
    The inverter takes 60.00 V to 120.00 V, which allows strings of 2 to 2 panels.
    The coldest temperature, 0.1 °C, is above freezing. Check that no minus sign is missing.
    Input 1 has strings from different faces: S1, S2.
    Keeping the faces apart would take 2 inputs.

    Wiring order
    String   Cable  Shade penalty  Panels, from - to +
    S1      6.00 m              0  F1, F2
    S2      6.00 m              0  B1, B2

    Comparison
    Plan              Strings  Inputs    Cable  Shade penalty
    Old (row by row)        2       1  12.00 m              0
    New                     2       1  12.00 m              0
    A shade penalty of 100 is one panel's output, lost to shadier panels in series.
    """)
}

test "there's no warning at freezing" with scenarios {
  faces = [face("Front", [0, 0, 40, 40], columns: 2)]
  unrated = job_file(faces, volts: (60, 120), inputs: 2, per_input: 3)
  contents = with_currents(isc: "2.5", max_fuse: "20", max_amps: "20", contents: unrated)
  expect_tables(contents.replace(`"coldest": -10`, `"coldest": 0`), """
    Voltages
    String  Face   Input  Panels  Rated Voc  Voc at 0.0 °C  Rated Vmp  Vmp at 70.0 °C
    S1      Front      1       2   100.00 V       107.50 V    80.00 V         65.60 V
    S2      Front      2       2   100.00 V       107.50 V    80.00 V         65.60 V
    A panel's Voc is 50.00 V at 25 °C, and changes by -0.300 percent per °C.
    A panel's Vmp is 40.00 V at 25 °C, and changes by -0.400 percent per °C.
    The inverter takes 60.00 V to 120.00 V, which allows strings of 2 to 2 panels.

    Currents
    Input  Strings  Current    Limit  Fuse per string
        1  S1        3.13 A  20.00 A             none
        2  S2        3.13 A  20.00 A             none
    A panel's Isc is 2.50 A, counted at 125 percent, and its largest fuse is 20.00 A.

    Wiring order
    String    Cable  Shade penalty  Panels, from - to +
    S1       6.00 m              0  F1, F2
    S2      10.00 m              0  F3, F4

    Comparison
    Plan              Strings  Inputs    Cable  Shade penalty
    Old (row by row)        2       1  16.00 m              0
    New                     2       2  16.00 m              0
    A shade penalty of 100 is one panel's output, lost to shadier panels in series.
    """)
}

test "a slip in isc or max_fuse gets no plan" with scenarios {
  (isc, max_fuse, max_amps) = each(
    ("1.39", "25", "20"),
    ("13.9", "250", "60"),
    ("2.5", "20.01", "20"),
    ("13.9", "13.89", "60"),
  )
  faces = [face("Front", [0, 0, 40, 40], columns: 2)]
  unrated = job_file(faces, volts: (60, 120), inputs: 2, per_input: 3)
  with_job(with_currents(isc, max_fuse, max_amps, contents: unrated), () => {
    outcome = run_command("job plan.svg")
    expect outcome.exit_code == 2 and outcome.stdout == "" and read_file("plan.svg") is none
    expect outcome.stderr.contains("max_fuse must be from 1 to 8 times isc")
  })
}

test "moved strings go by face before shade, where that mixes fewer inputs" with scenarios {
  faces = [
    face("South", [0, 0, 15, 15, 30, 30], columns: 2),
    face("West", [25, 25]),
    face("East", [5, 5]),
    face("Garage", [35, 35]),
  ]
  unrated = job_file(faces, volts: (60, 120), inputs: 3, per_input: 3)
  contents = with_currents(isc: "13.9", max_fuse: "25", max_amps: "60", contents: unrated)
  expect_tables(contents, """
    Voltages
    String  Face    Input  Panels  Rated Voc  Voc at -10.0 °C  Rated Vmp  Vmp at 70.0 °C
    S1      South       1       2   100.00 V         110.50 V    80.00 V         65.60 V
    S2      South       1       2   100.00 V         110.50 V    80.00 V         65.60 V
    S3      South       2       2   100.00 V         110.50 V    80.00 V         65.60 V
    S4      West        3       2   100.00 V         110.50 V    80.00 V         65.60 V
    S5      East        3       2   100.00 V         110.50 V    80.00 V         65.60 V
    S6      Garage      2       2   100.00 V         110.50 V    80.00 V         65.60 V
    A panel's Voc is 50.00 V at 25 °C, and changes by -0.300 percent per °C.
    A panel's Vmp is 40.00 V at 25 °C, and changes by -0.400 percent per °C.
    The inverter takes 60.00 V to 120.00 V, which allows strings of 2 to 2 panels.
    Input 2 has strings from different faces: S3, S6.
    Input 3 has strings from different faces: S4, S5.
    Keeping the faces apart would take 4 inputs.

    Currents
    Input  Strings  Current    Limit  Fuse per string
        1  S1, S2   34.75 A  60.00 A             none
        2  S3, S6   34.75 A  60.00 A             none
        3  S4, S5   34.75 A  60.00 A             none
    A panel's Isc is 13.90 A, counted at 125 percent, and its largest fuse is 25.00 A.

    Wiring order
    String    Cable  Shade penalty  Panels, from - to +
    S1       6.00 m              0  S1, S2
    S2      10.00 m              0  S3, S4
    S3      14.00 m              0  S5, S6
    S4       6.00 m              0  W1, W2
    S5       6.00 m              0  E1, E2
    S6       6.00 m              0  G1, G2

    Comparison
    Plan              Strings  Inputs    Cable  Shade penalty
    Old (row by row)        6       2  48.00 m              0
    New                     6       3  48.00 m              0
    A shade penalty of 100 is one panel's output, lost to shadier panels in series.
    """)
}

test "moved strings go by shade alone, where that mixes as few inputs" with scenarios {
  faces = [
    face("South", [0, 0, 20, 20, 40, 40], columns: 2),
    face("West", [45, 45]),
    face("East", [5, 5]),
    face("Garage", [55, 55]),
  ]
  unrated = job_file(faces, volts: (60, 120), inputs: 3, per_input: 3)
  contents = with_currents(isc: "13.9", max_fuse: "25", max_amps: "60", contents: unrated)
  expect_tables(contents, """
    Voltages
    String  Face    Input  Panels  Rated Voc  Voc at -10.0 °C  Rated Vmp  Vmp at 70.0 °C
    S1      South       1       2   100.00 V         110.50 V    80.00 V         65.60 V
    S2      South       2       2   100.00 V         110.50 V    80.00 V         65.60 V
    S3      South       2       2   100.00 V         110.50 V    80.00 V         65.60 V
    S4      West        3       2   100.00 V         110.50 V    80.00 V         65.60 V
    S5      East        1       2   100.00 V         110.50 V    80.00 V         65.60 V
    S6      Garage      3       2   100.00 V         110.50 V    80.00 V         65.60 V
    A panel's Voc is 50.00 V at 25 °C, and changes by -0.300 percent per °C.
    A panel's Vmp is 40.00 V at 25 °C, and changes by -0.400 percent per °C.
    The inverter takes 60.00 V to 120.00 V, which allows strings of 2 to 2 panels.
    Input 1 has strings from different faces: S1, S5.
    Input 3 has strings from different faces: S4, S6.
    Keeping the faces apart would take 4 inputs.

    Currents
    Input  Strings  Current    Limit  Fuse per string
        1  S1, S5   34.75 A  60.00 A             none
        2  S2, S3   34.75 A  60.00 A             none
        3  S4, S6   34.75 A  60.00 A             none
    A panel's Isc is 13.90 A, counted at 125 percent, and its largest fuse is 25.00 A.

    Wiring order
    String    Cable  Shade penalty  Panels, from - to +
    S1       6.00 m              0  S1, S2
    S2      10.00 m              0  S3, S4
    S3      14.00 m              0  S5, S6
    S4       6.00 m              0  W1, W2
    S5       6.00 m              0  E1, E2
    S6       6.00 m              0  G1, G2

    Comparison
    Plan              Strings  Inputs    Cable  Shade penalty
    Old (row by row)        6       2  48.00 m              0
    New                     6       3  48.00 m              0
    A shade penalty of 100 is one panel's output, lost to shadier panels in series.
    """)
}
