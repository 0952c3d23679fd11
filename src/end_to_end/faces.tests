// Faces get their own inputs if they can, and the sheet says when they can't.
import server/scenarios
import ../main { expect_no_plan, expect_sheet }
import ./job_files { JobFile, face }
import ./sheets { PlanRow, Sheet, string }

test "faces are kept apart, though mixing them is cheaper" with scenarios {
  job = JobFile {
    faces: [face("Front", [0, 0, 0, 40, 40]), face("Back", [5, 5])],
    volts: (60, 280),
    inputs: 2,
    per_input: 2,
  }

  expect_sheet(job, Sheet {
    lengths: (2, 5),
    strings: [
      string("Front", "F1, F2, F3, F4, F5", input: 1, cable: 12, penalty: 120),
      string("Back", "B1, B2", input: 2, cable: 6),
    ],
    old_plan: PlanRow { strings: 2, inputs: 2, cable: 18, penalty: 120 },
  })
}

test "a third input lets the shaded panels have their own string" with scenarios {
  job = JobFile {
    faces: [face("Front", [0, 0, 0, 40, 40]), face("Back", [5, 5])],
    volts: (60, 280),
    inputs: 3,
    per_input: 2,
  }

  expect_sheet(job, Sheet {
    lengths: (2, 5),
    strings: [
      string("Front", "F1, F2, F3", input: 1, cable: 8),
      string("Front", "F4, F5", input: 2, cable: 12),
      string("Back", "B1, B2", input: 3, cable: 6),
    ],
    old_plan: PlanRow { strings: 2, inputs: 2, cable: 18, penalty: 120 },
  })
}

test "the comparison says when only the old plan has to mix faces" with scenarios {
  job = JobFile {
    faces: [face("Front", [0, 0, 0, 2, 2, 2, 4, 4, 4], columns: 3), face("Back", [5, 5, 5, 5])],
    volts: (90, 280),
    inputs: 2,
    per_input: 3,
  }

  expect_sheet(job, Sheet {
    lengths: (3, 5),
    strings: [
      string("Front", "F1, F2, F3", input: 1, cable: 8),
      string("Front", "F4, F5, F6", input: 1, cable: 12),
      string("Front", "F7, F8, F9", input: 1, cable: 16),
      string("Back", "B1, B2, B3, B4", input: 2, cable: 10),
    ],
    old_plan: PlanRow { strings: 3, inputs: 2, cable: 38, penalty: 8 },
    comparison_notes: ["The old plan only fits by putting different faces on one input."],
  })
}

test "an old plan that can't be built isn't said to fit by mixing" with scenarios {
  job = JobFile {
    faces: [
      face("Front", [0, 0, 0, 2, 2, 2, 4, 4, 4], columns: 3),
      face("Back", [5, 5, 5]),
      face("North", []),
    ],
    volts: (90, 280),
    inputs: 2,
    per_input: 3,
  }

  expect_sheet(job, Sheet {
    lengths: (3, 5),
    strings: [
      string("Front", "F1, F2, F3", input: 1, cable: 8),
      string("Front", "F4, F5, F6", input: 1, cable: 12),
      string("Front", "F7, F8, F9", input: 1, cable: 16),
      string("Back", "B1, B2, B3", input: 2, cable: 8),
    ],
    old_plan: PlanRow { strings: 3, inputs: 3, cable: 36, penalty: 8 },
    comparison_notes: ["The old plan can't be built, since the inverter has only 2 inputs."],
  })
}

test "faces share the only input, and an empty face isn't counted" with scenarios {
  job = JobFile {
    faces: [face("Front", [0, 0]), face("Back", [10, 12]), face("North", [])],
    volts: (60, 200),
    inputs: 1,
    per_input: 2,
  }

  expect_sheet(job, Sheet {
    lengths: (2, 3),
    strings: [
      string("Front", "F1, F2", input: 1, cable: 6),
      string("Back", "B1, B2", input: 1, cable: 6, penalty: 2),
    ],
    voltage_notes: [
      "Input 1 has strings from different faces: S1, S2.",
      "Keeping the faces apart would take 2 inputs.",
    ],
    old_plan: PlanRow { strings: 2, inputs: 1, cable: 12, penalty: 2 },
  })
}

test "each input that has several faces is named" with scenarios {
  job = JobFile {
    faces: [
      face("Front", [0, 0, 0, 40, 40]),
      face("Back", [5, 5]),
      face("East", [1, 1, 1]),
      face("West", [2, 2]),
    ],
    volts: (60, 200),
    inputs: 2,
    per_input: 3,
  }

  expect_sheet(job, Sheet {
    lengths: (2, 3),
    strings: [
      string("Front", "F1, F2, F3", input: 1, cable: 8),
      string("Front", "F4, F5", input: 2, cable: 12),
      string("Back", "B1, B2", input: 2, cable: 6),
      string("East", "E1, E2, E3", input: 1, cable: 8),
      string("West", "W1, W2", input: 2, cable: 6),
    ],
    voltage_notes: [
      "Input 1 has strings from different faces: S1, S4.",
      "Input 2 has strings from different faces: S2, S3, S5.",
      "Keeping the faces apart would take 5 inputs.",
    ],
    old_plan: PlanRow { strings: 5, inputs: 2, cable: 40 },
  })
}

test "faces that can neither be kept apart nor share are refused" with scenarios {
  job = JobFile {
    faces: [face("Front", [0, 0, 0]), face("Back", [5, 5])],
    volts: (60, 200),
    inputs: 1,
    per_input: 2,
  }

  expect_no_plan(job.contents(), exit_code: 1, reason: "refused")
}
