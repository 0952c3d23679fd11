// Strings move to other inputs to save fuses, and go together by face and shade.
import server/scenarios
import ../main { expect_sheet }
import ./job_files { Currents, JobFile, face }
import ./sheets { InputRow, PlanRow, Sheet, StringRow, string }

// In these jobs, each row of two equally shaded panels is a string, so only its input is at issue.
data Case {
  shades: List<(Text, List<Int>)>,  // each face's name, and its rows' shades
  per_input: Int,
  currents: Currents,
  groups: List<InputRow>,  // one for each of the inverter's inputs
  mixing_notes: List<Text> = [],
  old_inputs: Int = 2,
}

fn expect_groups(case: Case) {
  var faces = List<Text>(), strings = List<StringRow>()
  for (name, shades) in case.shades {
    faces.push(face(name, shades.flat_map(shade => List.filled(2, shade)), columns: 2))
    initial = name.first_bytes(1)
    for row in 0..shades.size {
      label = "S{strings.size + 1}"
      own = case.groups.first_where(group => group.strings.split_text(", ").has(label))
        else panic("each string is in a group")
      panels = "{initial}{2 * row + 1}, {initial}{2 * row + 2}"
      strings.push(string(name, panels, own.input, cable: 6 + 4 * row))
    }
  }

  job = JobFile {
    faces,
    volts: (60, 120),
    inputs: case.groups.size,
    per_input: case.per_input,
    currents: case.currents,
  }

  old_plan = PlanRow {
    strings: strings.size,
    inputs: case.old_inputs,
    cable: strings.sum(row => row.cable),
  }

  expect_sheet(job, Sheet {
    lengths: (2, 2),
    strings,
    voltage_notes: case.mixing_notes,
    inputs: case.groups,
    old_plan,
  })
}

test "four strings go two and two, with no fuses" with scenarios {
  expect_groups(Case {
    shades: [("Front", [0, 10, 20, 30])],
    per_input: 3,
    currents: Currents { max_amps: "60" },
    groups: [
      InputRow { input: 1, strings: "S1, S2", amps: 34.75, limit: 60 },
      InputRow { input: 2, strings: "S3, S4", amps: 34.75, limit: 60 },
    ],
  })
}

test "strings are moved to save just one fuse" with scenarios {
  expect_groups(Case {
    shades: [("Front", [40, 30, 20, 10, 0])],
    per_input: 4,
    currents: Currents { max_amps: "72" },
    groups: [
      InputRow { input: 1, strings: "S1, S2", amps: 34.75, limit: 72 },
      InputRow { input: 2, strings: "S3, S4, S5", amps: 52.13, limit: 72, fuse: 25 },
    ],
  })
}

test "four and two take fewer fuses than three and three" with scenarios {
  expect_groups(Case {
    shades: [("Front", [0, 10, 20, 30, 40, 50])],
    per_input: 6,
    currents: Currents { max_amps: "110" },
    groups: [
      InputRow { input: 1, strings: "S1, S2, S3, S4", amps: 69.5, limit: 110, fuse: 25 },
      InputRow { input: 2, strings: "S5, S6", amps: 34.75, limit: 110 },
    ],
    old_inputs: 1,
  })
}

test "a face's strings are moved among its own inputs" with scenarios {
  expect_groups(Case {
    shades: [("Front", [0, 10, 20, 30]), ("Porch", [40, 50])],
    per_input: 3,
    currents: Currents { max_amps: "60" },
    groups: [
      InputRow { input: 1, strings: "S1, S2", amps: 34.75, limit: 60 },
      InputRow { input: 2, strings: "S3, S4", amps: 34.75, limit: 60 },
      InputRow { input: 3, strings: "S5, S6", amps: 34.75, limit: 60 },
    ],
  })
}

test "faces stay apart, though mixing them would save the fuses" with scenarios {
  expect_groups(Case {
    shades: [("Front", [0, 10, 20]), ("Back", [5])],
    per_input: 3,
    currents: Currents { max_amps: "60" },
    groups: [
      InputRow { input: 1, strings: "S1, S2, S3", amps: 52.13, limit: 60, fuse: 25 },
      InputRow { input: 2, strings: "S4", amps: 17.38, limit: 60 },
    ],
  })
}

test "strings stay where no fuse can be saved" with scenarios {
  expect_groups(Case {
    shades: [("Front", [0, 10, 20, 30, 40, 50])],
    per_input: 4,
    currents: Currents { max_amps: "72" },
    groups: [
      InputRow { input: 1, strings: "S1, S2, S3, S4", amps: 69.5, limit: 72, fuse: 25 },
      InputRow { input: 2, strings: "S5, S6", amps: 34.75, limit: 72 },
    ],
  })
}

test "strings stay where none needs a fuse" with scenarios {
  expect_groups(Case {
    shades: [("Front", [0, 10, 20, 30])],
    per_input: 3,
    currents: Currents { isc: 10, max_amps: "60" },
    groups: [
      InputRow { input: 1, strings: "S1, S2, S3", amps: 37.5, limit: 60 },
      InputRow { input: 2, strings: "S4", amps: 12.5, limit: 60 },
    ],
  })
}

test "moved strings go with like shade" with scenarios {
  expect_groups(Case {
    shades: [("Front", [40, 0, 30, 10])],
    per_input: 3,
    currents: Currents { max_amps: "[40, 60]" },
    groups: [
      InputRow { input: 1, strings: "S1, S3", amps: 34.75, limit: 40 },
      InputRow { input: 2, strings: "S2, S4", amps: 34.75, limit: 60 },
    ],
  })
}

test "moved strings of equal shade go by number" with scenarios {
  expect_groups(Case {
    shades: [("Front", [10, 10, 10, 0])],
    per_input: 3,
    currents: Currents { max_amps: "60" },
    groups: [
      InputRow { input: 1, strings: "S1, S4", amps: 34.75, limit: 60 },
      InputRow { input: 2, strings: "S2, S3", amps: 34.75, limit: 60 },
    ],
  })
}

test "moved strings go by face before shade, where that mixes fewer inputs" with scenarios {
  expect_groups(Case {
    shades: [("South", [0, 15, 30]), ("West", [25]), ("East", [5]), ("Garage", [35])],
    per_input: 3,
    currents: Currents { max_amps: "60" },
    groups: [
      InputRow { input: 1, strings: "S1, S2", amps: 34.75, limit: 60 },
      InputRow { input: 2, strings: "S3, S6", amps: 34.75, limit: 60 },
      InputRow { input: 3, strings: "S4, S5", amps: 34.75, limit: 60 },
    ],
    mixing_notes: [
      "Input 2 has strings from different faces: S3, S6.",
      "Input 3 has strings from different faces: S4, S5.",
      "Keeping the faces apart would take 4 inputs.",
    ],
  })
}

test "moved strings go by shade alone, where that mixes as few inputs" with scenarios {
  expect_groups(Case {
    shades: [("South", [0, 20, 40]), ("West", [45]), ("East", [5]), ("Garage", [55])],
    per_input: 3,
    currents: Currents { max_amps: "60" },
    groups: [
      InputRow { input: 1, strings: "S1, S5", amps: 34.75, limit: 60 },
      InputRow { input: 2, strings: "S2, S3", amps: 34.75, limit: 60 },
      InputRow { input: 3, strings: "S4, S6", amps: 34.75, limit: 60 },
    ],
    mixing_notes: [
      "Input 1 has strings from different faces: S1, S5.",
      "Input 3 has strings from different faces: S4, S6.",
      "Keeping the faces apart would take 4 inputs.",
    ],
  })
}
