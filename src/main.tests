// These tests run the real main, and the real Python, on a simulated machine.
import server/scenarios { CommandResult, check_all_or_nothing, read_file, run_command }
import ./samples { shed_file }

fn with_job(contents: Str, scene: fn()) {
  scenarios.run(main, autostart: false, files: [("job", contents)], scene)
}

test "both plans are compared" with scenarios {
  with_job(shed_file, () => {
    outcome = run_command("job plan.svg")
    expect outcome.exit_code == 0 and outcome.stdout.starts_with("Voltages\n")
    expect outcome.stdout.contains("""
      Plan              Strings  Inputs    Cable  Shade penalty
      Old (row by row)        3       2  27.00 m            127
      New                     3       2  29.00 m              7
      """)
  })
}

test "with no weight on shade, only cable counts" with scenarios {
  with_job(shed_file, () => {
    expect run_command("job plan.svg --shade-weight 0").stdout
      .contains("New                     3       2  27.00 m")
  })
}

test "a refused plan prints only the reason" with scenarios {
  with_job(shed_file.replace(`"min_volts": 60`, `"min_volts": 70`), () => {
    expect run_command("job plan.svg") == CommandResult {
      exit_code: 1,
      stderr: "stringer: the plan is refused: strings of 3 to 3 panels can't add up to the 2 on face Back\n",
    }

    expect read_file("plan.svg") is none
  })
}

test "a refusal gives the figures that caused it" with scenarios {
  (from, to, reason) = each(
    (
      `"min_volts": 60`,
      `"min_volts": 100`,
      "no string length suits the inverter: the heat needs at least 4, and the cold allows at most 3",
    ),
    (
      `"inputs": 2`,
      `"inputs": 1`,
      "no allowed strings fit the inverter (inputs: 1, equal strings per input: 2)",
    ),
  )
  with_job(shed_file.replace(from, to), () => {
    expect run_command("job plan.svg")
      == CommandResult { exit_code: 1, stderr: "stringer: the plan is refused: {reason}\n" }
  })
}

test "a refused job leaves an earlier diagram as it was" with scenarios {
  with_job(shed_file.replace(`"inputs": 2`, `"inputs": 1`), () => {
    scenarios.write_file("plan.svg", "earlier")
    expect run_command("job plan.svg").exit_code == 1 and read_file("plan.svg") == "earlier"
  })
}

test "bad input exits with 2" with scenarios {
  with_job(shed_file.replace("B2", "B1"), () => {
    expect run_command("job plan.svg")
      == CommandResult { exit_code: 2, stderr: "stringer: job: two panels have the id B1\n" }
    expect run_command("absent plan.svg").exit_code == 2
    expect run_command("job plan.svg --shade-weight -1").stderr.contains("--shade-weight")
  })
}

const house_file: Str = embed "../examples/house.json"

// These are the figures in README.md. A search that depended on the machine wouldn't keep to them.
test "the house always gets the same plan" with scenarios {
  with_job(house_file, () => {
    first = run_command("job first.svg")
    expect first.stdout.contains("""
      Old (row by row)        5       3  100.20 m            663
      New                     6       4   89.80 m            105
      """)
    expect run_command("job second.svg") == first
    expect read_file("second.svg") == read_file("first.svg")
  })
}

// This once got a string of 12, which would put over 653 V on the 600 V inverter.
test "a coefficient that's typed as a fraction gets no plan" with scenarios {
  with_job(house_file.replace("-0.27", "-0.003"), () => {
    outcome = run_command("job plan.svg")
    expect outcome.exit_code == 2 and outcome.stdout == "" and read_file("plan.svg") is none
    expect outcome.stderr.contains("equipment.panel.voc_coefficient")
  })
}

// By these figures, three working panels give 177 V at -10 °C, though only 166 V when they're idle.
test "figures that take a working string over the inverter's limit get no plan" with scenarios {
  crossed = shed_file.replace(`"vmp": 40`, `"vmp": 45`).replace("-0.4", "-0.9")
  with_job(crossed.replace(`60, "max_volts": 200`, `50, "max_volts": 170`), () => {
    outcome = run_command("job plan.svg")
    expect outcome.exit_code == 2 and outcome.stdout == "" and read_file("plan.svg") is none
    expect outcome.stderr.contains("vmp must stay below voc")
  })
}

test "the diagram shows the new plan and the tables" with scenarios {
  with_job(shed_file, () => {
    expect run_command("job plan.svg").exit_code == 0
    svg = read_file("plan.svg") else panic("no diagram was saved")
    for words in [
      "String diagram: Garden shed",
      "Face: Back",
      "S3-2",
      "F6",
      "110.50 V",
      "29.00 m",
    ] {
      expect svg.count(">{words}<") == 1
    }
  })
}

test "the diagram can't replace the job" with scenarios {
  with_job(shed_file, () => {
    expect run_command("job ./job").exit_code == 2 and read_file("job") == shed_file
  })
}

test "a diagram that can't be saved exits with 3" with scenarios {
  with_job(shed_file, () => {
    outcome = run_command("job absent/plan.svg")
    expect outcome.exit_code == 3 and outcome.stdout == ""
  })
}

test "a crash never leaves part of a diagram" with scenarios {
  with_job(shed_file, () => check_all_or_nothing("job plan.svg"))
}
