// No input carries more than its own limit, and strings that need a fuse are shown with one.
import server/scenarios { read_file, run_command }
import ../main { expect_no_plan, expect_sheet, with_job }
import ../samples { shed_file, with_currents }
import ./job_files { Currents, JobFile, face }
import ./sheets { InputRow, PlanRow, Sheet, string }

test "a face with two strings takes the stronger input, though it's the second" with scenarios {
  job = JobFile {
    faces: [face("Front", [0, 0, 0, 0, 0, 0], columns: 6), face("Back", [0, 0, 0])],
    volts: (60, 170),
    inputs: 2,
    per_input: 2,
    currents: Currents { max_amps: "[20, 40]" },
  }

  expect_sheet(job, Sheet {
    lengths: (2, 3),
    strings: [
      string("Front", "F1, F2, F3", input: 2, cable: 8),
      string("Front", "F4, F5, F6", input: 2, cable: 14),
      string("Back", "B1, B2, B3", input: 1, cable: 8),
    ],
    inputs: [
      InputRow { input: 1, strings: "S3", amps: 17.38, limit: 20 },
      InputRow { input: 2, strings: "S1, S2", amps: 34.75, limit: 40 },
    ],
    old_plan: PlanRow { strings: 3, inputs: 2, cable: 30 },
  })
}

test "an input that's a fraction of an amp too weak stays empty" with scenarios {
  job = JobFile {
    faces: [face("Front", [0, 0, 0, 20, 20, 20], columns: 6)],
    volts: (60, 170),
    inputs: 3,
    per_input: 2,
    currents: Currents { isc: 11.41, max_fuse: 20, max_amps: "[14.26, 14.27, 20]" },
  }

  expect_sheet(job, Sheet {
    lengths: (2, 3),
    strings: [
      string("Front", "F1, F2, F3", input: 2, cable: 8),
      string("Front", "F4, F5, F6", input: 3, cable: 14),
    ],
    inputs: [
      InputRow { input: 2, strings: "S1", amps: 14.27, limit: 14.27 },
      InputRow { input: 3, strings: "S2", amps: 14.27, limit: 20 },
    ],
    old_plan: PlanRow { strings: 2, inputs: 2, cable: 22 },
  })
}

test "faces share the input that has the room" with scenarios {
  job = JobFile {
    faces: [face("Front", [0, 0, 0, 0]), face("Back", [0, 0]), face("Garage", [0, 0, 0, 0])],
    volts: (60, 230),
    inputs: 2,
    per_input: 3,
    currents: Currents { max_amps: "[20, 40]" },
  }

  expect_sheet(job, Sheet {
    lengths: (2, 4),
    strings: [
      string("Front", "F1, F2, F3, F4", input: 2, cable: 10),
      string("Back", "B1, B2", input: 1, cable: 6),
      string("Garage", "G1, G2, G3, G4", input: 2, cable: 10),
    ],
    voltage_notes: [
      "Input 2 has strings from different faces: S1, S3.",
      "Keeping the faces apart would take 3 inputs.",
    ],
    inputs: [
      InputRow { input: 1, strings: "S2", amps: 17.38, limit: 20 },
      InputRow { input: 2, strings: "S1, S3", amps: 34.75, limit: 40 },
    ],
    old_plan: PlanRow { strings: 3, inputs: 2, cable: 26 },
  })
}

test "the comparison says when the old plan would overload an input" with scenarios {
  job = JobFile {
    faces: [face("Front", [0, 0, 0, 0, 0, 0, 0, 0, 0, 0], columns: 10)],
    volts: (30, 170),
    inputs: 2,
    per_input: 3,
    currents: Currents { max_amps: "[60, 20]" },
  }

  expect_sheet(job, Sheet {
    lengths: (1, 3),
    strings: [
      string("Front", "F1", input: 2, cable: 4),
      string("Front", "F2, F3, F4", input: 1, cable: 10),
      string("Front", "F5, F6, F7", input: 1, cable: 16),
      string("Front", "F8, F9, F10", input: 1, cable: 22),
    ],
    inputs: [
      InputRow { input: 1, strings: "S2, S3, S4", amps: 52.13, limit: 60, fuse: 25 },
      InputRow { input: 2, strings: "S1", amps: 17.38, limit: 20 },
    ],
    old_plan: PlanRow { strings: 4, inputs: 2, cable: 62 },
    comparison_notes: ["The old plan can't be built, since it would overload an input."],
  })
}

test "strings may land on both the input's limit and the largest fuse" with scenarios {
  job = JobFile {
    faces: [face("Front", [0, 0, 0, 0, 0, 0], columns: 6)],
    volts: (60, 120),
    inputs: 1,
    per_input: 3,
    currents: Currents { isc: 10, max_fuse: 25, max_amps: "37.5" },
  }

  expect_sheet(job, Sheet {
    lengths: (2, 2),
    strings: [
      string("Front", "F1, F2", input: 1, cable: 6),
      string("Front", "F3, F4", input: 1, cable: 10),
      string("Front", "F5, F6", input: 1, cable: 14),
    ],
    inputs: [InputRow { input: 1, strings: "S1, S2, S3", amps: 37.5, limit: 37.5 }],
    old_plan: PlanRow { strings: 3, inputs: 1, cable: 30 },
  })
}

test "only the input with three strings has fuses" with scenarios {
  job = JobFile {
    faces: [face("Front", [0, 0, 0, 0, 0, 0], columns: 6), face("Back", [0, 0, 0, 0])],
    volts: (60, 120),
    inputs: 2,
    per_input: 4,
    currents: Currents { isc: 9.6, max_fuse: 20, max_amps: "60" },
  }

  expect_sheet(job, Sheet {
    lengths: (2, 2),
    strings: [
      string("Front", "F1, F2", input: 1, cable: 6),
      string("Front", "F3, F4", input: 1, cable: 10),
      string("Front", "F5, F6", input: 1, cable: 14),
      string("Back", "B1, B2", input: 2, cable: 6),
      string("Back", "B3, B4", input: 2, cable: 10),
    ],
    inputs: [
      InputRow { input: 1, strings: "S1, S2, S3", amps: 36, limit: 60, fuse: 15 },
      InputRow { input: 2, strings: "S4, S5", amps: 24, limit: 60 },
    ],
    old_plan: PlanRow { strings: 5, inputs: 2, cable: 46 },
  })
}

test "an input's room is less if no fuse will do" with scenarios {
  job = JobFile {
    faces: [face("Front", [0, 0, 0, 0, 0, 0], columns: 6)],
    volts: (60, 120),
    inputs: 2,
    per_input: 3,
    currents: Currents { isc: 13.9, max_fuse: 20, max_amps: "[60, 15]" },
  }

  expect_no_plan(job.contents(), exit_code: 1, reason: "(room for strings: 2, 0)")
}

test "the diagram draws the inverter, with a fuse for each string that needs one" with scenarios {
  job = JobFile {
    faces: [face("Front", [0, 0, 0, 0, 0, 0]), face("Back", [0, 0])],
    volts: (60, 120),
    inputs: 3,
    per_input: 3,
    currents: Currents { isc: 9.6, max_fuse: 20, max_amps: "[10, 20, 60]" },
  }

  with_job(job.contents(), () => {
    expect run_command("job plan.svg").exit_code == 0
    (_, some(below)) =
      (read_file("plan.svg") else "").cut_text(">Inverter<") else panic("no inverter")
    (picture, _) = below.cut_text(">Voltages<")
    expect ["Input 1", "Input 2", "Input 3", "S1", "S4", "15 A"].map(
      words => picture.count(">{words}<")
    ) == [0, 1, 1, 1, 1, 3]
  })
}

test "without currents, the diagram has no inverter" with scenarios {
  with_job(shed_file, () => {
    expect run_command("job plan.svg").exit_code == 0
    expect read_file("plan.svg") is some(svg) and not svg.contains("Inverter")
  })
}

test "a list of limits needs one for each input" with scenarios {
  job = JobFile {
    faces: [face("Front", [0, 0, 0])],
    volts: (60, 170),
    inputs: 3,
    per_input: 2,
    currents: Currents { max_amps: "[40, 20]" },
  }

  expect_no_plan(job.contents(), exit_code: 2, reason: "max_amps")
}

test "a slip in isc or max_fuse gets no plan" with scenarios {
  (isc, max_fuse, max_amps) = each(
    ("1.39", "25", "20"),
    ("13.9", "250", "60"),
    ("2.5", "20.01", "20"),
    ("13.9", "13.89", "60"),
  )
  faces: List<Text> = [face("Front", [0, 0, 40, 40], columns: 2)]
  unrated = JobFile { faces, volts: (60, 120), inputs: 2, per_input: 3 }
  contents = with_currents(isc, max_fuse, max_amps, unrated.contents())
  expect_no_plan(contents, exit_code: 2, reason: "max_fuse must be from 1 to 8 times isc")
}
