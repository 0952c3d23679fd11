// A refused plan exits with 1, and a bad job file or command line with 2. Neither has any output
// but its reason.
import server/scenarios { CommandResult, read_file, run_command }
import ../main { expect_no_plan, with_job }
import ../samples { shed_file }
import ./job_files { JobFile, face }

test "a refused plan prints only the reason" with scenarios {
  with_job(shed_file.replace(`"min_volts": 60`, `"min_volts": 70`), () => {
    expect run_command("job plan.svg") == CommandResult {
      exit_code: 1,
      stderr: "stringer: the plan is refused: strings of 3 to 3 panels can't add up to the 2 on face Back\n",
    }

    expect read_file("plan.svg") is none
  })
}

test "a face that's too large for one string and too small for two is refused" with scenarios {
  job = JobFile {
    faces: [face("Front", [0, 0, 0]), face("Back", [0, 0, 0, 0])],
    volts: (90, 170),
    inputs: 4,
    per_input: 2,
  }

  reason = "strings of 3 to 3 panels can't add up to the 4 on face Back"
  expect_no_plan(job.contents(), exit_code: 1, reason: reason)
}

test "a refusal gives the figures that caused it" with scenarios {
  (from, to, reason) = each(
    (
      `"min_volts": 60`,
      `"min_volts": 100`,
      "no string length suits the inverter: the heat needs at least 4, and the cold allows at most 3",
    ),
    (
      `"inputs": 2`,
      `"inputs": 1`,
      "no allowed strings fit the inverter (inputs: 1, equal strings per input: 2)",
    ),
  )
  with_job(shed_file.replace(from, to), () => {
    expect run_command("job plan.svg")
      == CommandResult { exit_code: 1, stderr: "stringer: the plan is refused: {reason}\n" }
  })
}

test "a refused job leaves an earlier diagram as it was" with scenarios {
  with_job(shed_file.replace(`"inputs": 2`, `"inputs": 1`), () => {
    scenarios.write_file("plan.svg", "earlier")
    expect run_command("job plan.svg").exit_code == 1 and read_file("plan.svg") == "earlier"
  })
}

test "bad input exits with 2" with scenarios {
  with_job(shed_file.replace("B2", "B1"), () => {
    expect run_command("job plan.svg")
      == CommandResult { exit_code: 2, stderr: "stringer: job: two panels have the id B1\n" }
    expect run_command("absent plan.svg").exit_code == 2
    expect run_command("job plan.svg --shade-weight -1").stderr.contains("--shade-weight")
  })
}

test "panels that overlap by a millimeter are rejected" with scenarios {
  job = JobFile { faces: [face("Front", [0, 0, 0])], volts: (60, 200), inputs: 2, per_input: 2 }
  contents = job.contents().replace(`"x": 1.5`, `"x": 1.499`)
  expect_no_plan(contents, exit_code: 2, reason: "panels F1 and F2 overlap")
}

test "an id that's on two faces is rejected" with scenarios {
  job = JobFile {
    faces: [face("Front", [0, 0]), face("Back", [0, 0])],
    volts: (60, 200),
    inputs: 2,
    per_input: 2,
  }

  contents = job.contents().replace("B2", "F1")
  expect_no_plan(contents, exit_code: 2, reason: "two panels have the id F1")
}
