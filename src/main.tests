// These tests run the real main, and the real Python, on a simulated machine. Those here are on
// what's printed and saved. Each other subject has a file in end_to_end/, which uses these helpers.
import server/scenarios { CommandResult, check_all_or_nothing, read_file, run_command }
import ./end_to_end/job_files { JobFile, face }
import ./end_to_end/sheets { PlanRow, Sheet, StringRow }
import ./samples { shed_file }

pub fn with_job(contents: Str, scene: fn()) {
  scenarios.run(main, autostart: false, files: [("job", contents)], scene)
}

// The job prints just these tables, and their titles and notes are on the diagram too.
fn expect_tables(contents: Str, tables: Str, options: Str = "") {
  with_job(contents, () => {
    expect run_command("job plan.svg {options}") == CommandResult { stdout: "{tables}\n" }
    svg = read_file("plan.svg") else panic("no diagram was saved")
    for line in tables.lines() {
      if not line.is_empty() and not line.contains("  ") {
        expect svg.contains(">{line.replace("'", "&#39;")}<")
      }
    }
  })
}

pub fn expect_sheet(file: JobFile, sheet: Sheet, options: Str = "") {
  expect_tables(file.contents(), sheet.printed_for(file), options)
}

// The job gets a message with these words, and no tables or diagram. Its file stays as it was.
pub fn expect_no_plan(contents: Str, exit_code: u8, reason: Str) {
  with_job(contents, () => {
    outcome = run_command("job plan.svg")
    expect outcome.exit_code == exit_code and outcome.stderr.contains(reason)
    expect outcome.stdout == "" and read_file("plan.svg") is none and read_file("job") == contents
  })
}

test "the sheet repeats the panel's figures" with scenarios {
  file = JobFile { faces: [face("Front", [0, 0, 3])], volts: (100, 600), inputs: 1, per_input: 1 }
  contents = file.contents()
    .replace(`50, "vmp": 40`, `68.2, "vmp": 57.3`)
    .replace(`-0.3, "vmp_coefficient": -0.4`, `-0.167, "vmp_coefficient": -0.29`)
    .replace(`"coldest": -10`, `"coldest": -25`)
  expect_tables(contents, """
    Voltages
    String  Face   Input  Panels  Rated Voc  Voc at -25.0 °C  Rated Vmp  Vmp at 70.0 °C
    S1      Front      1       3   204.60 V         221.69 V   171.90 V        149.46 V
    A panel's Voc is 68.20 V at 25 °C, and changes by -0.167 percent per °C.
    A panel's Vmp is 57.30 V at 25 °C, and changes by -0.290 percent per °C.
    The inverter takes 100.00 V to 600.00 V, which allows strings of 3 to 8 panels.

    Wiring order
    String   Cable  Shade penalty  Panels, from - to +
    S1      8.00 m              6  F1, F2, F3

    Comparison
    Plan              Strings  Inputs   Cable  Shade penalty
    Old (row by row)        1       1  8.00 m              6
    New                     1       1  8.00 m              6
    A shade penalty of 100 is one panel's output, lost to shadier panels in series.
    """)
}

test "odd ids are quoted, on strings that land on both voltage limits" with scenarios {
  file = JobFile {
    faces: [face("Front", [0, 0, 0, 40, 40])],
    volts: (65.6, 165.75),
    inputs: 2,
    per_input: 1,
  }

  contents = file.contents().replace("F2", "row 1, left").replace("F4", `F4 \"new\"`)
  sheet = Sheet {
    lengths: (2, 3),
    strings: [
      StringRow { face: "Front", panels: ["F1", `"row 1, left"`, "F3"], input: 1, cable: 8 },
      StringRow { face: "Front", panels: [`"F4 ""new"""`, "F5"], input: 2, cable: 12 },
    ],
    old_plan: PlanRow { strings: 2, inputs: 2, cable: 20 },
  }

  expect_tables(contents, sheet.printed_for(file))
}

test "the diagram shows the new plan and the tables" with scenarios {
  with_job(shed_file, () => {
    expect run_command("job plan.svg").exit_code == 0
    svg = read_file("plan.svg") else panic("no diagram was saved")
    for words in [
      "String diagram: Garden shed",
      "Face: Back",
      "S3-2",
      "F6",
      "110.50 V",
      "29.00 m",
    ] {
      expect svg.count(">{words}<") == 1
    }
  })
}

test "the diagram can't replace the job" with scenarios {
  pair = JobFile { faces: [face("Front", [0, 0])], volts: (60, 200), inputs: 2, per_input: 2 }
  contents: Text = each(shed_file, pair.contents())
  with_job(contents, () => {
    outcome = run_command("job ./job")
    expect outcome.exit_code == 2 and outcome.stdout == "" and read_file("job") == contents
    expect outcome.stderr.contains("the diagram would replace the job file")
  })
}

test "a diagram that can't be saved exits with 3" with scenarios {
  with_job(shed_file, () => {
    outcome = run_command("job absent/plan.svg")
    expect outcome.exit_code == 3 and outcome.stdout == ""
  })
}

test "a crash never leaves part of a diagram" with scenarios {
  with_job(shed_file, () => check_all_or_nothing("job plan.svg"))
}
