// Orders one string's panels to save cable.
import ./measure { distance }
import ./roof { PanelIndex, Point, Roof }

// The longest run of panels that's moved in one piece.
const max_run = 3

// A string's cable as a loop. `stops` has the junction box at both ends, so `panels[i]` is at
// `stops[i + 1]`.
type Route { panels: List<PanelIndex>, stops: List<Point> }

// Reverses and moves runs of panels until neither helps. These are known as 2-opt and Or-opt.
pub fn shortened(layout: Roof, take panels: List<PanelIndex>) -> List<PanelIndex> {
  var stops = List.filled(panels.size + 2, layout.face_of(panels[0]).junction_box)
  for index, panel in panels { stops[index + 1] = layout.panels[panel].center }

  var route = Route { panels, stops }
  while route.reverse_runs() or route.move_runs() {}
  route.panels
}

fn Route.span(self, from: Int, to: Int) -> Int { distance(@stops[from], @stops[to]).units }

// Reverses the stops from `first` to `last`, including both.
fn Route.flip(edit self, first: Int, last: Int) {
  @stops[first..last + 1].reverse()
  @panels[first - 1..last].reverse()
}

// Returns whether it saved any cable.
fn Route.reverse_runs(edit self) -> Bool {
  var improved = false
  for first in 1..@panels.size {
    for last in first + 1..=@panels.size {
      removed = @span(first - 1, first) + @span(last, last + 1)
      if @span(first - 1, last) + @span(first, last + 1) < removed {
        @flip(first, last)
        improved = true
      }
    }
  }

  improved
}

// Returns whether it saved any cable.
fn Route.move_runs(edit self) -> Bool {
  var improved = false
  for first in 1..=@panels.size {
    for last in first..=min(first + max_run - 1, @panels.size) {
      if @move_run(first, last) { improved = true }
    }
  }

  improved
}

// Moves a run, reversed, into the first gap where that saves cable, if there is one.
fn Route.move_run(edit self, first: Int, last: Int) -> Bool {
  saving = @span(first - 1, first) + @span(last, last + 1) - @span(first - 1, last + 1)
  for gap in 0..=@panels.size {
    if first - 1 <= gap <= last { continue }
    if @span(gap, last) + @span(first, gap + 1) - @span(gap, gap + 1) >= saving { continue }

    // The stops between the run and the gap are flipped twice, so they keep their order.
    if gap < first {
      @flip(gap + 1, first - 1)
      @flip(gap + 1, last)
    } else {
      @flip(last + 1, gap)
      @flip(first, gap)
    }

    return true
  }

  false
}
