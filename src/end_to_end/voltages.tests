// A slip that could hide an unsafe voltage gets a warning, or no plan.
import server/scenarios
import ../main { expect_no_plan, expect_sheet }
import ../samples { house_file, shed_file }
import ./job_files { Currents, JobFile, face }
import ./sheets { InputRow, PlanRow, Sheet, string }

test "a coldest temperature above freezing is planned for, with a warning" with scenarios {
  job = JobFile {
    faces: [face("Front", [0, 0, 40, 40], columns: 2)],
    volts: (60, 120),
    inputs: 2,
    per_input: 3,
    currents: Currents { isc: 15, max_fuse: 15, max_amps: "60" },
    coldest: 12,
  }

  expect_sheet(job, Sheet {
    lengths: (2, 2),
    strings: [
      string("Front", "F1, F2", input: 1, cable: 6),
      string("Front", "F3, F4", input: 2, cable: 10),
    ],
    volts: "100.00 V | 103.90 V | 80.00 V | 65.60 V",
    voltage_notes: [
      "The coldest temperature, 12.0 °C, is above freezing. Check that no minus sign is missing.",
    ],
    inputs: [
      InputRow { input: 1, strings: "S1", amps: 18.75, limit: 60 },
      InputRow { input: 2, strings: "S2", amps: 18.75, limit: 60 },
    ],
    old_plan: PlanRow { strings: 2, inputs: 2, cable: 16 },
  })
}

test "the warning starts just above freezing, and comes before the mixed inputs" with scenarios {
  job = JobFile {
    faces: [face("Front", [0, 0]), face("Back", [10, 10])],
    volts: (60, 120),
    inputs: 1,
    per_input: 2,
    coldest: 0.1,
  }

  expect_sheet(job, Sheet {
    lengths: (2, 2),
    strings: [
      string("Front", "F1, F2", input: 1, cable: 6),
      string("Back", "B1, B2", input: 1, cable: 6),
    ],
    volts: "100.00 V | 107.47 V | 80.00 V | 65.60 V",
    voltage_notes: [
      "The coldest temperature, 0.1 °C, is above freezing. Check that no minus sign is missing.",
      "Input 1 has strings from different faces: S1, S2.",
      "Keeping the faces apart would take 2 inputs.",
    ],
    old_plan: PlanRow { strings: 2, inputs: 1, cable: 12 },
  })
}

test "there's no warning at freezing" with scenarios {
  job = JobFile {
    faces: [face("Front", [0, 0, 40, 40], columns: 2)],
    volts: (60, 120),
    inputs: 2,
    per_input: 3,
    currents: Currents { isc: 2.5, max_fuse: 20, max_amps: "20" },
    coldest: 0,
  }

  expect_sheet(job, Sheet {
    lengths: (2, 2),
    strings: [
      string("Front", "F1, F2", input: 1, cable: 6),
      string("Front", "F3, F4", input: 2, cable: 10),
    ],
    volts: "100.00 V | 107.50 V | 80.00 V | 65.60 V",
    inputs: [
      InputRow { input: 1, strings: "S1", amps: 3.13, limit: 20 },
      InputRow { input: 2, strings: "S2", amps: 3.13, limit: 20 },
    ],
    old_plan: PlanRow { strings: 2, inputs: 1, cable: 16 },
  })
}

// This once got a string of 12, which would put over 653 V on the 600 V inverter.
test "a coefficient that's typed as a fraction gets no plan" with scenarios {
  contents = house_file.replace("-0.27", "-0.003")
  expect_no_plan(contents, exit_code: 2, reason: "equipment.panel.voc_coefficient")
}

// By these figures, three working panels give 177 V at -10 °C, though only 166 V when they're idle.
test "figures that take a working string over the inverter's limit get no plan" with scenarios {
  crossed = shed_file.replace(`"vmp": 40`, `"vmp": 45`).replace("-0.4", "-0.9")
  contents = crossed.replace(`60, "max_volts": 200`, `50, "max_volts": 170`)
  expect_no_plan(contents, exit_code: 2, reason: "vmp must stay below voc")
}
