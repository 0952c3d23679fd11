// A refused plan exits with 1, and a bad job file or command line with 2. Neither has any output
// but its reason.
import server/scenarios { CommandResult, read_file, run_command }
import ../main { with_job }
import ../samples { shed_file }

test "a refused plan prints only the reason" with scenarios {
  with_job(shed_file.replace(`"min_volts": 60`, `"min_volts": 70`), () => {
    expect run_command("job plan.svg") == CommandResult {
      exit_code: 1,
      stderr: "stringer: the plan is refused: strings of 3 to 3 panels can't add up to the 2 on face Back\n",
    }

    expect read_file("plan.svg") is none
  })
}

test "a refusal gives the figures that caused it" with scenarios {
  (from, to, reason) = each(
    (
      `"min_volts": 60`,
      `"min_volts": 100`,
      "no string length suits the inverter: the heat needs at least 4, and the cold allows at most 3",
    ),
    (
      `"inputs": 2`,
      `"inputs": 1`,
      "no allowed strings fit the inverter (inputs: 1, equal strings per input: 2)",
    ),
  )
  with_job(shed_file.replace(from, to), () => {
    expect run_command("job plan.svg")
      == CommandResult { exit_code: 1, stderr: "stringer: the plan is refused: {reason}\n" }
  })
}

test "a refused job leaves an earlier diagram as it was" with scenarios {
  with_job(shed_file.replace(`"inputs": 2`, `"inputs": 1`), () => {
    scenarios.write_file("plan.svg", "earlier")
    expect run_command("job plan.svg").exit_code == 1 and read_file("plan.svg") == "earlier"
  })
}

test "bad input exits with 2" with scenarios {
  with_job(shed_file.replace("B2", "B1"), () => {
    expect run_command("job plan.svg")
      == CommandResult { exit_code: 2, stderr: "stringer: job: two panels have the id B1\n" }
    expect run_command("absent plan.svg").exit_code == 2
    expect run_command("job plan.svg --shade-weight -1").stderr.contains("--shade-weight")
  })
}
