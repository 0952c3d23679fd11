import ./samples { shed }

fn shed_plan(strings: [(Size, List<PanelIndex>)]) -> Plan {
  proposed = strings.map(((input, panels)) => PanelString { input, panels })
  Plan.checked(shed().roof, samples.limits(2, 3, inputs: 2), proposed)
}

test "a plan that keeps the rules is accepted" {
  expect shed_plan([(0, [0, 2, 4]), (0, [1, 3, 5]), (1, [6, 7])]).fits_inverter()
}

test "a panel that's left out, wired twice or unknown is refused" {
  expect shed_plan([(0, [0, 2]), (1, [1, 3, 5]), (0, [6, 7])]) fails Violation.not_once
  expect shed_plan([(0, [0, 2, 2]), (0, [1, 3, 5]), (1, [6, 7])]) fails Violation.not_once
  expect shed_plan([
    (0, [0, 2, 4]),
    (0, [1, 3, 5]),
    (1, [6, 7]),
    (1, [6, 7]),
  ]) fails Violation.not_once
  expect shed_plan([(0, [0, 2, 4]), (0, [1, 3, 5]), (1, [6, 7, 8])]) fails Violation.not_once
}

test "a string can't cross to another face" {
  expect shed_plan([(0, [0, 2, 4]), (0, [1, 3, 6]), (1, [5, 7])]) fails Violation.mixed_faces
}

test "a string can't be too long, too short or empty" {
  expect shed_plan([(0, [0, 1, 2, 3]), (1, [4, 5]), (1, [6, 7])]) fails Violation.bad_length
  expect shed_plan([(0, [0, 2, 4]), (0, [1, 3, 5]), (1, [6]), (1, [7])]) fails Violation.bad_length
  expect shed_plan([
    (0, [0, 2, 4]),
    (0, [1, 3, 5]),
    (1, [6, 7]),
    (2, []),
  ]) fails Violation.bad_length
}

test "strings of different lengths can't share an input" {
  expect shed_plan([(0, [0, 2, 4]), (1, [1, 3, 5]), (0, [6, 7])]) fails Violation.uneven_input
}

test "a plan with too many inputs, or too many strings on one, doesn't fit" {
  expect not shed_plan([(0, [0, 2, 4]), (1, [1, 3, 5]), (2, [6, 7])]).fits_inverter()
  expect not shed_plan([(0, [0, 1]), (0, [2, 3]), (0, [4, 5]), (1, [6, 7])]).fits_inverter()
}

test "an input is mixed only if its strings are on different faces" {
  expect shed_plan([(0, [0, 2, 4]), (0, [1, 3, 5]), (1, [6, 7])]).keeps_faces_apart()
  expect shed_plan([(1, [0, 1]), (0, [2, 3]), (0, [4, 5]), (1, [6, 7])]).mixed_inputs() == [1]
}

test "limits outside the inverter's voltages are refused" {
  figures = shed().equipment
  expect Limits.checked(figures, 2, 3) is not none
  (shortest, longest) = each((1, 3), (2, 4), (3, 2), (0, 3), (2, Int.max_value()))
  expect Limits.checked(figures, shortest, longest) is none
}
