import ./samples { shed }

test "cable includes both runs to the junction box" {
  expect cable(shed().roof, [0]) == 4
  expect cable(shed().roof, [0, 1, 3]) == 9      // 2 + 1 + 2 + 4
  expect cable(shed().roof, [0, 5, 1, 4]) == 22  // 2 + 5 + 4 + 5 + 6
}

test "each panel is held back to its string's worst shade" {
  expect shade_penalty(shed().roof, [1, 5]) == 0
  expect shade_penalty(shed().roof, [0, 1, 3]) == 45
}

test "a plan's cost weighs its shade against its cable" {
  strings = [PanelString { input: 0, panels: [0, 1, 3] }, PanelString { input: 1, panels: [6, 7] }]
  totals = Totals.of(shed().roof, strings)
  expect totals == Totals { cable: 14, shade_penalty: 47 } and totals.cost(0.5) == 37.5
}

type FrontPanel = PanelIndex where it < 6

test "no order beats the least cable" (first: FrontPanel, rest: List<FrontPanel>) {
  var panels: List<PanelIndex> = [first]
  for panel in rest { panels.push_unique(panel) }
  expect least_cable(shed().roof, panels) <= cable(shed().roof, panels)
}

expect least_cable(shed().roof, [0, 5, 1, 4]) == 13
