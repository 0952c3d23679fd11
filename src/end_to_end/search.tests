// The search trades cable for shade at the given weight, and always ends the same way.
import server/scenarios { read_file, run_command }
import ../main { expect_sheet, with_job }
import ../samples { house_file, shed_file }
import ./job_files { JobFile, face }
import ./sheets { PlanRow, Sheet, string }

test "both plans are compared" with scenarios {
  with_job(shed_file, () => {
    outcome = run_command("job plan.svg")
    expect outcome.exit_code == 0 and outcome.stdout.starts_with("Voltages\n")
    expect outcome.stdout.contains("""
      Plan              Strings  Inputs    Cable  Shade penalty
      Old (row by row)        3       2  27.00 m            127
      New                     3       2  29.00 m              7
      """)
  })
}

test "with no weight on shade, only cable counts" with scenarios {
  with_job(shed_file, () => {
    expect run_command("job plan.svg --shade-weight 0").stdout
      .contains("New                     3       2  27.00 m")
  })
}

test "with no weight, not even heavy shade is worth more cable" with scenarios {
  job = JobFile {
    faces: [face("Front", [0, 40, 0, 40])],
    volts: (60, 120),
    inputs: 2,
    per_input: 2,
  }

  sheet = Sheet {
    lengths: (2, 2),
    strings: [
      string("Front", "F1, F2", input: 1, cable: 6, penalty: 40),
      string("Front", "F3, F4", input: 2, cable: 10, penalty: 40),
    ],
    old_plan: PlanRow { strings: 2, inputs: 1, cable: 16, penalty: 80 },
  }

  expect_sheet(job, sheet, options: "--shade-weight 0")
}

test "with more weight, even light shade is worth more cable" with scenarios {
  job = JobFile { faces: [face("Front", [0, 3, 0, 3])], volts: (60, 120), inputs: 2, per_input: 2 }
  sheet = Sheet {
    lengths: (2, 2),
    strings: [
      string("Front", "F1, F3", input: 1, cable: 8),
      string("Front", "F2, F4", input: 2, cable: 10),
    ],
    old_plan: PlanRow { strings: 2, inputs: 1, cable: 16, penalty: 6 },
  }

  expect_sheet(job, sheet, options: "--shade-weight 0.5")
}

// These are the figures in README.md. A search that depended on the machine wouldn't keep to them.
test "the house always gets the same plan" with scenarios {
  with_job(house_file, () => {
    first = run_command("job first.svg")
    expect first.stdout.contains("""
      Old (row by row)        5       3  100.20 m            663
      New                     6       4   89.80 m            105
      """)
    expect run_command("job second.svg") == first
    expect read_file("second.svg") == read_file("first.svg")
  })
}
