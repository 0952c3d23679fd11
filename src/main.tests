// These tests run the real main, and the real Python, on a simulated machine.
import server/scenarios { CommandResult, check_all_or_nothing, read_file, run_command }
import ./end_to_end/job_files { JobFile, face }
import ./end_to_end/sheets { Sheet }
import ./samples { house_file, shed_file, with_currents }

pub fn with_job(contents: Str, scene: fn()) {
  scenarios.run(main, autostart: false, files: [("job", contents)], scene)
}

// The job prints just these tables, and their titles and notes are on the diagram too.
fn expect_tables(contents: Str, tables: Str, options: Str = "") {
  with_job(contents, () => {
    expect run_command("job plan.svg {options}") == CommandResult { stdout: "{tables}\n" }
    svg = read_file("plan.svg") else panic("no diagram was saved")
    for line in tables.lines() {
      if not line.is_empty() and not line.contains("  ") {
        expect svg.contains(">{line.replace("'", "&#39;")}<")
      }
    }
  })
}

pub fn expect_sheet(file: JobFile, sheet: Sheet, options: Str = "") {
  expect_tables(file.contents(), sheet.printed_for(file), options)
}

// The job gets a message with these words, and no tables or diagram. Its file stays as it was.
pub fn expect_no_plan(contents: Str, exit_code: u8, reason: Str) {
  with_job(contents, () => {
    outcome = run_command("job plan.svg")
    expect outcome.exit_code == exit_code and outcome.stderr.contains(reason)
    expect outcome.stdout == "" and read_file("plan.svg") is none and read_file("job") == contents
  })
}

test "the sheet repeats the panel's figures" with scenarios {
  file = JobFile { faces: [face("Front", [0, 0, 3])], volts: (100, 600), inputs: 1, per_input: 1 }
  contents = file.contents()
    .replace(`50, "vmp": 40`, `68.2, "vmp": 57.3`)
    .replace(`-0.3, "vmp_coefficient": -0.4`, `-0.167, "vmp_coefficient": -0.29`)
    .replace(`"coldest": -10`, `"coldest": -25`)
  expect_tables(contents, """
    Voltages
    String  Face   Input  Panels  Rated Voc  Voc at -25.0 °C  Rated Vmp  Vmp at 70.0 °C
    S1      Front      1       3   204.60 V         221.69 V   171.90 V        149.46 V
    A panel's Voc is 68.20 V at 25 °C, and changes by -0.167 percent per °C.
    A panel's Vmp is 57.30 V at 25 °C, and changes by -0.290 percent per °C.
    The inverter takes 100.00 V to 600.00 V, which allows strings of 3 to 8 panels.

    Wiring order
    String   Cable  Shade penalty  Panels, from - to +
    S1      8.00 m              6  F1, F2, F3

    Comparison
    Plan              Strings  Inputs   Cable  Shade penalty
    Old (row by row)        1       1  8.00 m              6
    New                     1       1  8.00 m              6
    A shade penalty of 100 is one panel's output, lost to shadier panels in series.
    """)
}

test "both plans are compared" with scenarios {
  with_job(shed_file, () => {
    outcome = run_command("job plan.svg")
    expect outcome.exit_code == 0 and outcome.stdout.starts_with("Voltages\n")
    expect outcome.stdout.contains("""
      Plan              Strings  Inputs    Cable  Shade penalty
      Old (row by row)        3       2  27.00 m            127
      New                     3       2  29.00 m              7
      """)
  })
}

test "with no weight on shade, only cable counts" with scenarios {
  with_job(shed_file, () => {
    expect run_command("job plan.svg --shade-weight 0").stdout
      .contains("New                     3       2  27.00 m")
  })
}

test "a refused plan prints only the reason" with scenarios {
  with_job(shed_file.replace(`"min_volts": 60`, `"min_volts": 70`), () => {
    expect run_command("job plan.svg") == CommandResult {
      exit_code: 1,
      stderr: "stringer: the plan is refused: strings of 3 to 3 panels can't add up to the 2 on face Back\n",
    }

    expect read_file("plan.svg") is none
  })
}

test "a refusal gives the figures that caused it" with scenarios {
  (from, to, reason) = each(
    (
      `"min_volts": 60`,
      `"min_volts": 100`,
      "no string length suits the inverter: the heat needs at least 4, and the cold allows at most 3",
    ),
    (
      `"inputs": 2`,
      `"inputs": 1`,
      "no allowed strings fit the inverter (inputs: 1, equal strings per input: 2)",
    ),
  )
  with_job(shed_file.replace(from, to), () => {
    expect run_command("job plan.svg")
      == CommandResult { exit_code: 1, stderr: "stringer: the plan is refused: {reason}\n" }
  })
}

test "a refused job leaves an earlier diagram as it was" with scenarios {
  with_job(shed_file.replace(`"inputs": 2`, `"inputs": 1`), () => {
    scenarios.write_file("plan.svg", "earlier")
    expect run_command("job plan.svg").exit_code == 1 and read_file("plan.svg") == "earlier"
  })
}

test "bad input exits with 2" with scenarios {
  with_job(shed_file.replace("B2", "B1"), () => {
    expect run_command("job plan.svg")
      == CommandResult { exit_code: 2, stderr: "stringer: job: two panels have the id B1\n" }
    expect run_command("absent plan.svg").exit_code == 2
    expect run_command("job plan.svg --shade-weight -1").stderr.contains("--shade-weight")
  })
}

// These are the figures in README.md. A search that depended on the machine wouldn't keep to them.
test "the house always gets the same plan" with scenarios {
  with_job(house_file, () => {
    first = run_command("job first.svg")
    expect first.stdout.contains("""
      Old (row by row)        5       3  100.20 m            663
      New                     6       4   89.80 m            105
      """)
    expect run_command("job second.svg") == first
    expect read_file("second.svg") == read_file("first.svg")
  })
}

test "the diagram shows the new plan and the tables" with scenarios {
  with_job(shed_file, () => {
    expect run_command("job plan.svg").exit_code == 0
    svg = read_file("plan.svg") else panic("no diagram was saved")
    for words in [
      "String diagram: Garden shed",
      "Face: Back",
      "S3-2",
      "F6",
      "110.50 V",
      "29.00 m",
    ] {
      expect svg.count(">{words}<") == 1
    }
  })
}

test "the diagram can't replace the job" with scenarios {
  with_job(shed_file, () => {
    expect run_command("job ./job").exit_code == 2 and read_file("job") == shed_file
  })
}

test "a diagram that can't be saved exits with 3" with scenarios {
  with_job(shed_file, () => {
    outcome = run_command("job absent/plan.svg")
    expect outcome.exit_code == 3 and outcome.stdout == ""
  })
}

test "a crash never leaves part of a diagram" with scenarios {
  with_job(shed_file, () => check_all_or_nothing("job plan.svg"))
}

fn job_file(faces: [Text], volts: (Int, Int), inputs: Int, per_input: Int) -> Text {
  """
    \{"title": "Test", "faces": [{faces.join(", ")}], "equipment": \{
    "panel": \{"voc": 50, "vmp": 40, "voc_coefficient": -0.3, "vmp_coefficient": -0.4},
    "inverter": \{"min_volts": {volts.0}, "max_volts": {volts.1}, "inputs": {inputs}, "strings_per_input": {per_input}},
    "cell_temperatures": \{"coldest": -10, "hottest": 70}}}
    """
}

test "four strings go two and two, with no fuses" with scenarios {
  faces = [face("Front", [0, 0, 10, 10, 20, 20, 30, 30], columns: 2)]
  unrated = job_file(faces, volts: (60, 120), inputs: 2, per_input: 3)
  contents = with_currents(isc: "13.9", max_fuse: "25", max_amps: "60", contents: unrated)
  expect_tables(contents, """
    Voltages
    String  Face   Input  Panels  Rated Voc  Voc at -10.0 °C  Rated Vmp  Vmp at 70.0 °C
    S1      Front      1       2   100.00 V         110.50 V    80.00 V         65.60 V
    S2      Front      1       2   100.00 V         110.50 V    80.00 V         65.60 V
    S3      Front      2       2   100.00 V         110.50 V    80.00 V         65.60 V
    S4      Front      2       2   100.00 V         110.50 V    80.00 V         65.60 V
    A panel's Voc is 50.00 V at 25 °C, and changes by -0.300 percent per °C.
    A panel's Vmp is 40.00 V at 25 °C, and changes by -0.400 percent per °C.
    The inverter takes 60.00 V to 120.00 V, which allows strings of 2 to 2 panels.

    Currents
    Input  Strings  Current    Limit  Fuse per string
        1  S1, S2   34.75 A  60.00 A             none
        2  S3, S4   34.75 A  60.00 A             none
    A panel's Isc is 13.90 A, counted at 125 percent, and its largest fuse is 25.00 A.

    Wiring order
    String    Cable  Shade penalty  Panels, from - to +
    S1       6.00 m              0  F1, F2
    S2      10.00 m              0  F3, F4
    S3      14.00 m              0  F5, F6
    S4      18.00 m              0  F7, F8

    Comparison
    Plan              Strings  Inputs    Cable  Shade penalty
    Old (row by row)        4       2  48.00 m              0
    New                     4       2  48.00 m              0
    A shade penalty of 100 is one panel's output, lost to shadier panels in series.
    """)
}

test "moved strings go with like shade" with scenarios {
  faces = [face("Front", [40, 40, 0, 0, 30, 30, 10, 10], columns: 2)]
  unrated = job_file(faces, volts: (60, 120), inputs: 2, per_input: 3)
  contents = with_currents(isc: "13.9", max_fuse: "25", max_amps: "[40, 60]", contents: unrated)
  expect_tables(contents, """
    Voltages
    String  Face   Input  Panels  Rated Voc  Voc at -10.0 °C  Rated Vmp  Vmp at 70.0 °C
    S1      Front      1       2   100.00 V         110.50 V    80.00 V         65.60 V
    S2      Front      2       2   100.00 V         110.50 V    80.00 V         65.60 V
    S3      Front      1       2   100.00 V         110.50 V    80.00 V         65.60 V
    S4      Front      2       2   100.00 V         110.50 V    80.00 V         65.60 V
    A panel's Voc is 50.00 V at 25 °C, and changes by -0.300 percent per °C.
    A panel's Vmp is 40.00 V at 25 °C, and changes by -0.400 percent per °C.
    The inverter takes 60.00 V to 120.00 V, which allows strings of 2 to 2 panels.

    Currents
    Input  Strings  Current    Limit  Fuse per string
        1  S1, S3   34.75 A  40.00 A             none
        2  S2, S4   34.75 A  60.00 A             none
    A panel's Isc is 13.90 A, counted at 125 percent, and its largest fuse is 25.00 A.

    Wiring order
    String    Cable  Shade penalty  Panels, from - to +
    S1       6.00 m              0  F1, F2
    S2      10.00 m              0  F3, F4
    S3      14.00 m              0  F5, F6
    S4      18.00 m              0  F7, F8

    Comparison
    Plan              Strings  Inputs    Cable  Shade penalty
    Old (row by row)        4       2  48.00 m              0
    New                     4       2  48.00 m              0
    A shade penalty of 100 is one panel's output, lost to shadier panels in series.
    """)
}

test "moved strings of equal shade go by number" with scenarios {
  faces = [face("Front", [10, 10, 10, 10, 10, 10, 0, 0], columns: 2)]
  unrated = job_file(faces, volts: (60, 120), inputs: 2, per_input: 3)
  contents = with_currents(isc: "13.9", max_fuse: "25", max_amps: "60", contents: unrated)
  expect_tables(contents, """
    Voltages
    String  Face   Input  Panels  Rated Voc  Voc at -10.0 °C  Rated Vmp  Vmp at 70.0 °C
    S1      Front      1       2   100.00 V         110.50 V    80.00 V         65.60 V
    S2      Front      2       2   100.00 V         110.50 V    80.00 V         65.60 V
    S3      Front      2       2   100.00 V         110.50 V    80.00 V         65.60 V
    S4      Front      1       2   100.00 V         110.50 V    80.00 V         65.60 V
    A panel's Voc is 50.00 V at 25 °C, and changes by -0.300 percent per °C.
    A panel's Vmp is 40.00 V at 25 °C, and changes by -0.400 percent per °C.
    The inverter takes 60.00 V to 120.00 V, which allows strings of 2 to 2 panels.

    Currents
    Input  Strings  Current    Limit  Fuse per string
        1  S1, S4   34.75 A  60.00 A             none
        2  S2, S3   34.75 A  60.00 A             none
    A panel's Isc is 13.90 A, counted at 125 percent, and its largest fuse is 25.00 A.

    Wiring order
    String    Cable  Shade penalty  Panels, from - to +
    S1       6.00 m              0  F1, F2
    S2      10.00 m              0  F3, F4
    S3      14.00 m              0  F5, F6
    S4      18.00 m              0  F7, F8

    Comparison
    Plan              Strings  Inputs    Cable  Shade penalty
    Old (row by row)        4       2  48.00 m              0
    New                     4       2  48.00 m              0
    A shade penalty of 100 is one panel's output, lost to shadier panels in series.
    """)
}

test "strings are moved to save just one fuse" with scenarios {
  faces = [face("Front", [40, 40, 30, 30, 20, 20, 10, 10, 0, 0], columns: 2)]
  unrated = job_file(faces, volts: (60, 120), inputs: 2, per_input: 4)
  contents = with_currents(isc: "13.9", max_fuse: "25", max_amps: "72", contents: unrated)
  expect_tables(contents, """
    Voltages
    String  Face   Input  Panels  Rated Voc  Voc at -10.0 °C  Rated Vmp  Vmp at 70.0 °C
    S1      Front      1       2   100.00 V         110.50 V    80.00 V         65.60 V
    S2      Front      1       2   100.00 V         110.50 V    80.00 V         65.60 V
    S3      Front      2       2   100.00 V         110.50 V    80.00 V         65.60 V
    S4      Front      2       2   100.00 V         110.50 V    80.00 V         65.60 V
    S5      Front      2       2   100.00 V         110.50 V    80.00 V         65.60 V
    A panel's Voc is 50.00 V at 25 °C, and changes by -0.300 percent per °C.
    A panel's Vmp is 40.00 V at 25 °C, and changes by -0.400 percent per °C.
    The inverter takes 60.00 V to 120.00 V, which allows strings of 2 to 2 panels.

    Currents
    Input  Strings     Current    Limit  Fuse per string
        1  S1, S2      34.75 A  72.00 A             none
        2  S3, S4, S5  52.13 A  72.00 A             25 A
    A panel's Isc is 13.90 A, counted at 125 percent, and its largest fuse is 25.00 A.

    Wiring order
    String    Cable  Shade penalty  Panels, from - to +
    S1       6.00 m              0  F1, F2
    S2      10.00 m              0  F3, F4
    S3      14.00 m              0  F5, F6
    S4      18.00 m              0  F7, F8
    S5      22.00 m              0  F9, F10

    Comparison
    Plan              Strings  Inputs    Cable  Shade penalty
    Old (row by row)        5       2  70.00 m              0
    New                     5       2  70.00 m              0
    A shade penalty of 100 is one panel's output, lost to shadier panels in series.
    """)
}

test "four and two take fewer fuses than three and three" with scenarios {
  faces = [face("Front", [0, 0, 10, 10, 20, 20, 30, 30, 40, 40, 50, 50], columns: 2)]
  unrated = job_file(faces, volts: (60, 120), inputs: 2, per_input: 6)
  contents = with_currents(isc: "13.9", max_fuse: "25", max_amps: "110", contents: unrated)
  expect_tables(contents, """
    Voltages
    String  Face   Input  Panels  Rated Voc  Voc at -10.0 °C  Rated Vmp  Vmp at 70.0 °C
    S1      Front      1       2   100.00 V         110.50 V    80.00 V         65.60 V
    S2      Front      1       2   100.00 V         110.50 V    80.00 V         65.60 V
    S3      Front      1       2   100.00 V         110.50 V    80.00 V         65.60 V
    S4      Front      1       2   100.00 V         110.50 V    80.00 V         65.60 V
    S5      Front      2       2   100.00 V         110.50 V    80.00 V         65.60 V
    S6      Front      2       2   100.00 V         110.50 V    80.00 V         65.60 V
    A panel's Voc is 50.00 V at 25 °C, and changes by -0.300 percent per °C.
    A panel's Vmp is 40.00 V at 25 °C, and changes by -0.400 percent per °C.
    The inverter takes 60.00 V to 120.00 V, which allows strings of 2 to 2 panels.

    Currents
    Input  Strings         Current     Limit  Fuse per string
        1  S1, S2, S3, S4  69.50 A  110.00 A             25 A
        2  S5, S6          34.75 A  110.00 A             none
    A panel's Isc is 13.90 A, counted at 125 percent, and its largest fuse is 25.00 A.

    Wiring order
    String    Cable  Shade penalty  Panels, from - to +
    S1       6.00 m              0  F1, F2
    S2      10.00 m              0  F3, F4
    S3      14.00 m              0  F5, F6
    S4      18.00 m              0  F7, F8
    S5      22.00 m              0  F9, F10
    S6      26.00 m              0  F11, F12

    Comparison
    Plan              Strings  Inputs    Cable  Shade penalty
    Old (row by row)        6       1  96.00 m              0
    New                     6       2  96.00 m              0
    A shade penalty of 100 is one panel's output, lost to shadier panels in series.
    """)
}

test "a face's strings are moved among its own inputs" with scenarios {
  faces = [
    face("Front", [0, 0, 10, 10, 20, 20, 30, 30], columns: 2),
    face("Porch", [40, 40, 50, 50], columns: 2),
  ]
  unrated = job_file(faces, volts: (60, 120), inputs: 3, per_input: 3)
  contents = with_currents(isc: "13.9", max_fuse: "25", max_amps: "60", contents: unrated)
  expect_tables(contents, """
    Voltages
    String  Face   Input  Panels  Rated Voc  Voc at -10.0 °C  Rated Vmp  Vmp at 70.0 °C
    S1      Front      1       2   100.00 V         110.50 V    80.00 V         65.60 V
    S2      Front      1       2   100.00 V         110.50 V    80.00 V         65.60 V
    S3      Front      2       2   100.00 V         110.50 V    80.00 V         65.60 V
    S4      Front      2       2   100.00 V         110.50 V    80.00 V         65.60 V
    S5      Porch      3       2   100.00 V         110.50 V    80.00 V         65.60 V
    S6      Porch      3       2   100.00 V         110.50 V    80.00 V         65.60 V
    A panel's Voc is 50.00 V at 25 °C, and changes by -0.300 percent per °C.
    A panel's Vmp is 40.00 V at 25 °C, and changes by -0.400 percent per °C.
    The inverter takes 60.00 V to 120.00 V, which allows strings of 2 to 2 panels.

    Currents
    Input  Strings  Current    Limit  Fuse per string
        1  S1, S2   34.75 A  60.00 A             none
        2  S3, S4   34.75 A  60.00 A             none
        3  S5, S6   34.75 A  60.00 A             none
    A panel's Isc is 13.90 A, counted at 125 percent, and its largest fuse is 25.00 A.

    Wiring order
    String    Cable  Shade penalty  Panels, from - to +
    S1       6.00 m              0  F1, F2
    S2      10.00 m              0  F3, F4
    S3      14.00 m              0  F5, F6
    S4      18.00 m              0  F7, F8
    S5       6.00 m              0  P1, P2
    S6      10.00 m              0  P3, P4

    Comparison
    Plan              Strings  Inputs    Cable  Shade penalty
    Old (row by row)        6       2  64.00 m              0
    New                     6       3  64.00 m              0
    A shade penalty of 100 is one panel's output, lost to shadier panels in series.
    """)
}

test "strings stay where no fuse can be saved" with scenarios {
  faces = [face("Front", [0, 0, 10, 10, 20, 20, 30, 30, 40, 40, 50, 50], columns: 2)]
  unrated = job_file(faces, volts: (60, 120), inputs: 2, per_input: 4)
  contents = with_currents(isc: "13.9", max_fuse: "25", max_amps: "72", contents: unrated)
  expect_tables(contents, """
    Voltages
    String  Face   Input  Panels  Rated Voc  Voc at -10.0 °C  Rated Vmp  Vmp at 70.0 °C
    S1      Front      1       2   100.00 V         110.50 V    80.00 V         65.60 V
    S2      Front      1       2   100.00 V         110.50 V    80.00 V         65.60 V
    S3      Front      1       2   100.00 V         110.50 V    80.00 V         65.60 V
    S4      Front      1       2   100.00 V         110.50 V    80.00 V         65.60 V
    S5      Front      2       2   100.00 V         110.50 V    80.00 V         65.60 V
    S6      Front      2       2   100.00 V         110.50 V    80.00 V         65.60 V
    A panel's Voc is 50.00 V at 25 °C, and changes by -0.300 percent per °C.
    A panel's Vmp is 40.00 V at 25 °C, and changes by -0.400 percent per °C.
    The inverter takes 60.00 V to 120.00 V, which allows strings of 2 to 2 panels.

    Currents
    Input  Strings         Current    Limit  Fuse per string
        1  S1, S2, S3, S4  69.50 A  72.00 A             25 A
        2  S5, S6          34.75 A  72.00 A             none
    A panel's Isc is 13.90 A, counted at 125 percent, and its largest fuse is 25.00 A.

    Wiring order
    String    Cable  Shade penalty  Panels, from - to +
    S1       6.00 m              0  F1, F2
    S2      10.00 m              0  F3, F4
    S3      14.00 m              0  F5, F6
    S4      18.00 m              0  F7, F8
    S5      22.00 m              0  F9, F10
    S6      26.00 m              0  F11, F12

    Comparison
    Plan              Strings  Inputs    Cable  Shade penalty
    Old (row by row)        6       2  96.00 m              0
    New                     6       2  96.00 m              0
    A shade penalty of 100 is one panel's output, lost to shadier panels in series.
    """)
}

test "strings stay where none needs a fuse" with scenarios {
  faces = [face("Front", [0, 0, 10, 10, 20, 20, 30, 30], columns: 2)]
  unrated = job_file(faces, volts: (60, 120), inputs: 2, per_input: 3)
  contents = with_currents(isc: "10", max_fuse: "25", max_amps: "60", contents: unrated)
  expect_tables(contents, """
    Voltages
    String  Face   Input  Panels  Rated Voc  Voc at -10.0 °C  Rated Vmp  Vmp at 70.0 °C
    S1      Front      1       2   100.00 V         110.50 V    80.00 V         65.60 V
    S2      Front      1       2   100.00 V         110.50 V    80.00 V         65.60 V
    S3      Front      1       2   100.00 V         110.50 V    80.00 V         65.60 V
    S4      Front      2       2   100.00 V         110.50 V    80.00 V         65.60 V
    A panel's Voc is 50.00 V at 25 °C, and changes by -0.300 percent per °C.
    A panel's Vmp is 40.00 V at 25 °C, and changes by -0.400 percent per °C.
    The inverter takes 60.00 V to 120.00 V, which allows strings of 2 to 2 panels.

    Currents
    Input  Strings     Current    Limit  Fuse per string
        1  S1, S2, S3  37.50 A  60.00 A             none
        2  S4          12.50 A  60.00 A             none
    A panel's Isc is 10.00 A, counted at 125 percent, and its largest fuse is 25.00 A.

    Wiring order
    String    Cable  Shade penalty  Panels, from - to +
    S1       6.00 m              0  F1, F2
    S2      10.00 m              0  F3, F4
    S3      14.00 m              0  F5, F6
    S4      18.00 m              0  F7, F8

    Comparison
    Plan              Strings  Inputs    Cable  Shade penalty
    Old (row by row)        4       2  48.00 m              0
    New                     4       2  48.00 m              0
    A shade penalty of 100 is one panel's output, lost to shadier panels in series.
    """)
}

test "moved strings go by face before shade, where that mixes fewer inputs" with scenarios {
  faces = [
    face("South", [0, 0, 15, 15, 30, 30], columns: 2),
    face("West", [25, 25]),
    face("East", [5, 5]),
    face("Garage", [35, 35]),
  ]
  unrated = job_file(faces, volts: (60, 120), inputs: 3, per_input: 3)
  contents = with_currents(isc: "13.9", max_fuse: "25", max_amps: "60", contents: unrated)
  expect_tables(contents, """
    Voltages
    String  Face    Input  Panels  Rated Voc  Voc at -10.0 °C  Rated Vmp  Vmp at 70.0 °C
    S1      South       1       2   100.00 V         110.50 V    80.00 V         65.60 V
    S2      South       1       2   100.00 V         110.50 V    80.00 V         65.60 V
    S3      South       2       2   100.00 V         110.50 V    80.00 V         65.60 V
    S4      West        3       2   100.00 V         110.50 V    80.00 V         65.60 V
    S5      East        3       2   100.00 V         110.50 V    80.00 V         65.60 V
    S6      Garage      2       2   100.00 V         110.50 V    80.00 V         65.60 V
    A panel's Voc is 50.00 V at 25 °C, and changes by -0.300 percent per °C.
    A panel's Vmp is 40.00 V at 25 °C, and changes by -0.400 percent per °C.
    The inverter takes 60.00 V to 120.00 V, which allows strings of 2 to 2 panels.
    Input 2 has strings from different faces: S3, S6.
    Input 3 has strings from different faces: S4, S5.
    Keeping the faces apart would take 4 inputs.

    Currents
    Input  Strings  Current    Limit  Fuse per string
        1  S1, S2   34.75 A  60.00 A             none
        2  S3, S6   34.75 A  60.00 A             none
        3  S4, S5   34.75 A  60.00 A             none
    A panel's Isc is 13.90 A, counted at 125 percent, and its largest fuse is 25.00 A.

    Wiring order
    String    Cable  Shade penalty  Panels, from - to +
    S1       6.00 m              0  S1, S2
    S2      10.00 m              0  S3, S4
    S3      14.00 m              0  S5, S6
    S4       6.00 m              0  W1, W2
    S5       6.00 m              0  E1, E2
    S6       6.00 m              0  G1, G2

    Comparison
    Plan              Strings  Inputs    Cable  Shade penalty
    Old (row by row)        6       2  48.00 m              0
    New                     6       3  48.00 m              0
    A shade penalty of 100 is one panel's output, lost to shadier panels in series.
    """)
}

test "moved strings go by shade alone, where that mixes as few inputs" with scenarios {
  faces = [
    face("South", [0, 0, 20, 20, 40, 40], columns: 2),
    face("West", [45, 45]),
    face("East", [5, 5]),
    face("Garage", [55, 55]),
  ]
  unrated = job_file(faces, volts: (60, 120), inputs: 3, per_input: 3)
  contents = with_currents(isc: "13.9", max_fuse: "25", max_amps: "60", contents: unrated)
  expect_tables(contents, """
    Voltages
    String  Face    Input  Panels  Rated Voc  Voc at -10.0 °C  Rated Vmp  Vmp at 70.0 °C
    S1      South       1       2   100.00 V         110.50 V    80.00 V         65.60 V
    S2      South       2       2   100.00 V         110.50 V    80.00 V         65.60 V
    S3      South       2       2   100.00 V         110.50 V    80.00 V         65.60 V
    S4      West        3       2   100.00 V         110.50 V    80.00 V         65.60 V
    S5      East        1       2   100.00 V         110.50 V    80.00 V         65.60 V
    S6      Garage      3       2   100.00 V         110.50 V    80.00 V         65.60 V
    A panel's Voc is 50.00 V at 25 °C, and changes by -0.300 percent per °C.
    A panel's Vmp is 40.00 V at 25 °C, and changes by -0.400 percent per °C.
    The inverter takes 60.00 V to 120.00 V, which allows strings of 2 to 2 panels.
    Input 1 has strings from different faces: S1, S5.
    Input 3 has strings from different faces: S4, S6.
    Keeping the faces apart would take 4 inputs.

    Currents
    Input  Strings  Current    Limit  Fuse per string
        1  S1, S5   34.75 A  60.00 A             none
        2  S2, S3   34.75 A  60.00 A             none
        3  S4, S6   34.75 A  60.00 A             none
    A panel's Isc is 13.90 A, counted at 125 percent, and its largest fuse is 25.00 A.

    Wiring order
    String    Cable  Shade penalty  Panels, from - to +
    S1       6.00 m              0  S1, S2
    S2      10.00 m              0  S3, S4
    S3      14.00 m              0  S5, S6
    S4       6.00 m              0  W1, W2
    S5       6.00 m              0  E1, E2
    S6       6.00 m              0  G1, G2

    Comparison
    Plan              Strings  Inputs    Cable  Shade penalty
    Old (row by row)        6       2  48.00 m              0
    New                     6       3  48.00 m              0
    A shade penalty of 100 is one panel's output, lost to shadier panels in series.
    """)
}
