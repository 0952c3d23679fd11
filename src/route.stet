// Orders one string's panels to save cable.
import ./measure { distance }
import ./roof { Meters, PanelIndex, Point, Roof }

// The longest run of panels that's moved in one piece.
const max_run = 3

// A millimeter of cable outweighs the squares of all the hops that one move can change.
const cable_priority = 1 << 60

// A string's cable as a loop. `stops` has the junction box at both ends, so `panels[i]` is at
// `stops[i + 1]`.
type Route { panels: List<PanelIndex>, stops: List<Point> }

// Reverses and moves runs of panels until neither helps. These are known as 2-opt and Or-opt.
pub fn shortened(layout: Roof, take panels: List<PanelIndex>) -> List<PanelIndex> {
  var stops = List.filled(panels.size + 2, layout.face_of(panels[0]).junction_box)
  for index, panel in panels { stops[index + 1] = layout.panels[panel].center }

  var route = Route { panels, stops }
  while route.reverse_runs() or route.move_runs() {}
  route.panels
}

// The cost of joining two stops. On a grid, many orders take the same cable, so the squares of the
// hops between panels break ties. That favors joining neighbors, which is easier to follow.
fn Route.span(self, from: Int, to: Int) -> i128 {
  length = distance(@stops[from], @stops[to]).units
  is_home_run = min(from, to) == 0 or max(from, to) == @stops.size - 1
  i128(length) * cable_priority + if is_home_run { 0 } else { length * length }
}

// Reverses the stops from `first` to `last`, including both.
fn Route.flip(edit self, first: Int, last: Int) {
  @stops[first..last + 1].reverse()
  @panels[first - 1..last].reverse()
}

// Returns whether it improved the route.
fn Route.reverse_runs(edit self) -> Bool {
  var improved = false
  for first in 1..@panels.size {
    for last in first + 1..=@panels.size {
      removed = @span(first - 1, first) + @span(last, last + 1)
      if @span(first - 1, last) + @span(first, last + 1) < removed {
        @flip(first, last)
        improved = true
      }
    }
  }

  improved
}

// Returns whether it improved the route.
fn Route.move_runs(edit self) -> Bool {
  var improved = false
  for first in 1..=@panels.size {
    for last in first..=min(first + max_run - 1, @panels.size) {
      if @move_run(first, last) { improved = true }
    }
  }

  improved
}

// Moves a run, reversed, into the first gap where that helps, if there is one.
fn Route.move_run(edit self, first: Int, last: Int) -> Bool {
  saving = @span(first - 1, first) + @span(last, last + 1) - @span(first - 1, last + 1)
  (head, tail) = (@stops[first], @stops[last])
  cable_saved = detour(@stops[first - 1], head, tail, @stops[last + 1])
  for gap in 0..=@panels.size {
    if first - 1 <= gap <= last { continue }

    // The search spends most of its time here, and cable alone rules out most gaps more quickly.
    if detour(@stops[gap], tail, head, @stops[gap + 1]) > cable_saved { continue }
    if @span(gap, last) + @span(first, gap + 1) - @span(gap, gap + 1) >= saving { continue }

    // The stops between the run and the gap are flipped twice, so they keep their order.
    if gap < first {
      @flip(gap + 1, first - 1)
      @flip(gap + 1, last)
    } else {
      @flip(last + 1, gap)
      @flip(first, gap)
    }

    return true
  }

  false
}

// The cable that it adds to go from `from` to `to` by way of a run, apart from the run's own.
fn detour(from: Point, entry: Point, exit: Point, to: Point) -> Meters {
  distance(from, entry) + distance(exit, to) - distance(from, to)
}
