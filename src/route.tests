import ./samples

test "a tangled string becomes a loop" {
  layout = samples.grid_roof([List.filled(8, 0)])
  expect measure.cable(layout, shortened(layout, [3, 4, 2, 5, 7, 0, 6, 1])) == 10
}

test "of two orders with the same cable, the one that joins neighbors wins" {
  layout = samples.grid_roof([List.filled(4, 0)])
  expect measure.cable(layout, [0, 1, 3, 2]) == measure.cable(layout, [0, 1, 2, 3])
  expect shortened(layout, [0, 1, 3, 2]) == [0, 1, 2, 3]
}

type Spot = PanelIndex where it < 24

test "a string keeps its panels and never gets longer" (first: Spot, rest: List<Spot>) {
  layout = samples.grid_roof([List.filled(24, 0)])
  var panels: List<PanelIndex> = [first]
  for panel in rest { panels.push_unique(panel) }
  after = shortened(layout, panels)
  expect after.sorted() == panels.sorted()
  expect measure.cable(layout, after) <= measure.cable(layout, panels)
}
