// What a string costs, in cable and in shade.
import ./plan { PanelString }
import ./roof { Meters, Panel, PanelIndex, Point, Roof }

// The cable that's worth laying to save one point of shade penalty.
pub type ShadeWeight = Meters where 0 <= it <= 10_000

// Cable follows the rails, so it runs along and across the rows and never diagonally.
pub fn distance(a: Point, b: Point) -> Meters { (a.x - b.x).abs() + (a.y - b.y).abs() }

// The millimeters of cable from `start` through each of these panels' centers to `end`.
spec fn run_length(panels: [Panel], start: Point, string: [PanelIndex], end: Point) -> Int {
  last = string.last() else return gap(start, end)
  center = panels.get(last)?.center else return 0
  run_length(panels, start, string[..string.size - 1], center) + gap(center, end)
}

spec fn gap(a: Point, b: Point) -> Int {
  max(a.x.units, b.x.units)
    - min(a.x.units, b.x.units)
    + max(a.y.units, b.y.units)
    - min(a.y.units, b.y.units)
}

// From the face's junction box, through each panel's center, and back.
pub fn cable(layout: Roof, string: [PanelIndex]) -> Meters {
  spec box = layout.faces[layout.panels[string[0]].face].junction_box
  claim result.units == run_length(layout.panels, box, string, box)

  junction_box = layout.face_of(string[0]).junction_box
  var length: Meters = 0, previous = junction_box
  for done, panel in string {
    invariant every end: Point {
      run_length(layout.panels, junction_box, string[..done], end)
        == length.units + gap(previous, end)
    }

    center = layout.panels[panel].center
    length += distance(previous, center)
    previous = center
  }

  length + distance(previous, junction_box)
}

// No order of these panels takes less cable than the way around them and their junction box.
pub fn least_cable(layout: Roof, string: [PanelIndex]) -> Meters {
  junction_box = layout.face_of(string[0]).junction_box
  var low = junction_box, high = junction_box
  for panel in string {
    center = layout.panels[panel].center
    low = Point { x: min(low.x, center.x), y: min(low.y, center.y) }
    high = Point { x: max(high.x, center.x), y: max(high.y, center.y) }
  }

  distance(low, high) * 2
}

pub fn worst_shade(layout: Roof, string: [PanelIndex]) -> Int {
  claim every panel in string { layout.panels[panel].shade <= result }
  claim string.is_empty() or any panel in string { layout.panels[panel].shade == result }

  var worst = 0
  for panel in string { worst = max(worst, layout.panels[panel].shade) }
  worst
}

// Panels in series carry one current, so the most shaded holds the rest back to its own level.
// This adds up what they lose, in percentage points, so 100 is one unshaded panel's output.
pub fn shade_penalty(layout: Roof, string: [PanelIndex]) -> Int {
  claim result
    == string.size * worst_shade(layout, string) - string.sum(panel => layout.panels[panel].shade)

  // A penalty never pays for cable.
  claim result >= 0

  worst = worst_shade(layout, string)
  string.sum(panel => worst - layout.panels[panel].shade)
}

pub data Totals { cable: Meters, shade_penalty: Int }

pub fn Totals.of_string(layout: Roof, string: [PanelIndex]) -> Totals {
  Totals { cable: cable(layout, string), shade_penalty: shade_penalty(layout, string) }
}

pub fn Totals.of(layout: Roof, strings: [PanelString]) -> Totals {
  Totals {
    cable: strings.sum(string => cable(layout, string.panels)),
    shade_penalty: strings.sum(string => shade_penalty(layout, string.panels)),
  }
}

// The one number by which plans are compared.
pub fn Totals.cost(self, weight: ShadeWeight) -> Meters {
  claim result.units == @cable.units + weight.units * @shade_penalty

  @cable + weight * @shade_penalty
}
