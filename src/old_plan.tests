import ./equipment { Equipment }
import ./plan { PanelString }
import ./samples { shed }

test "the old module snakes along the rows" {
  wiring = make(shed())
  expect wiring.limits.shortest == 2 and wiring.limits.longest == 3
  expect wiring.strings == [
    PanelString { input: 0, panels: [0, 1, 3] },
    PanelString { input: 0, panels: [2, 4, 5] },
    PanelString { input: 1, panels: [6, 7] },
  ]
}

test "Python allows just the lengths that Stet finds safe" (figures: Equipment) {
  Lengths { shortest, longest } = OldModule.allowed_lengths(figures)
  for length in [shortest - 1, shortest, longest, longest + 1] {
    expect (Limits.checked(figures, length, length) is not none) == (shortest <= length <= longest)
  }
}

test "a string may land right on the inverter's limits" {
  var work = shed()
  work.equipment.inverter.min_volts = 65.6
  work.equipment.inverter.max_volts = 165.75
  expect make(work).limits.shortest == 2 and make(work).limits.longest == 3
  work.equipment.inverter.max_volts = 165.74
  expect make(work).limits.longest == 2
}

test "equipment that allows no length is refused" {
  var work = shed()
  work.equipment.inverter.min_volts = 100
  expect make(work) fails Refusal.no_length(4, 3)
}

test "a face that doesn't divide into strings is refused" {
  var work = shed()
  work.equipment.inverter.min_volts = 70
  expect make(work) fails Refusal.unwirable_face("Back", 2, 3, 3)
}

test "unsafe limits from Python are refused" {
  OldModule.allowed_lengths.answer_next(Lengths { shortest: 2, longest: 4 })
  expect make(shed()) fails Refusal.unsafe_lengths(2, 4)
}

test "a plan from Python that drops panels is refused" {
  OldModule.wire.answer_next([PanelString { input: 0, panels: [0, 1, 2] }])
  expect make(shed()) fails Refusal.bad_old_plan(:not_once)
}
