// A slow, exact model of the best plan for a small roof. It's written from README.md, and shares no
// code with the search or the measures. Costs are in millimeters, and a set of panels is a bit
// mask.
import ./equipment { Equipment }
import ./plan { Limits }
import ./roof { Panel, Point, Roof }
import ./samples

// The least cost of each way to wire some panels, by its strings' sorted lengths.
type Costs = Map<List<Int>, Int>

pub data Best { cost: Int, is_apart: Bool }

// Returns none if no plan fits the inverter. One that keeps the faces apart wins at any cost.
pub fn find(layout: Roof, limits: Limits, weight: Int) -> Best? {
  var faces = List<Costs>()
  for index, face in layout.faces {
    panels = layout.panels.filter(panel => panel.face == index)
    faces.push(face_costs(panels, face.junction_box, limits, weight))
  }

  rooms = rooms_of(limits.equipment)
  if least_apart(faces, [], rooms) is some(cost) { return Best { cost, is_apart: true } }
  Best { cost: try least_shared(faces, rooms), is_apart: false }
}

// Adds one string at a time to each input, until a rule forbids it. Amps are in hundredths.
pub fn rooms_of(figures: Equipment) -> List<Int> {
  List.filled_by(figures.inverter.inputs, input => {
    var room = 0
    while room < figures.inverter.strings_per_input and is_safe(figures, input, room + 1) {
      room += 1
    }

    room
  })
}

fn is_safe(figures: Equipment, input: Int, strings: Int) -> Bool {
  (some(isc), some(max_fuse)) = (figures.panel.isc, figures.panel.max_fuse) else return true
  max_amps = figures.inverter.max_amps else return true
  limit = match max_amps {
    :for_all(amps) => amps
    :for_each(amps) => amps[input]
  }

  if isc * 5 * strings > limit * 4 { return false }
  if isc * 5 * (strings - 1) <= max_fuse * 4 { return true }
  [10, 12, 15, 20, 25, 30, 35, 40].any(
    size => size * 1600 >= isc.units * 25 and size * 100 <= max_fuse.units
  )
}

// `pool_sizes` has the earlier faces' numbers of strings of each length.
fn least_apart(faces: [Costs], pool_sizes: [Int], rooms: [Int]) -> Int? {
  if not can_hold(pool_sizes, rooms) { return none }
  on_face = faces.first() else return 0
  var totals = List<Int>()
  for lengths, cost in on_face {
    rest = least_apart(faces[1..], pool_sizes + samples.pool_sizes_of(lengths), rooms) else continue
    totals.push(cost + rest)
  }

  totals.min()
}

fn least_shared(faces: [Costs], rooms: [Int]) -> Int? {
  var whole = Costs.of_pairs([([], 0)])
  for on_face in faces {
    var joined = Costs()
    for lengths, cost in whole {
      for more, extra in on_face { keep_least(edit joined, lengths + more, cost + extra) }
    }

    whole = joined
  }

  whole.retain((lengths, _) => can_hold(samples.pool_sizes_of(lengths), rooms))
  whole.values().min()
}

// Trying every way is slow on many inputs, and isn't needed if they're equal.
fn can_hold(pool_sizes: [Int], rooms: [Int]) -> Bool {
  if rooms.all(room => room == rooms[0] and room > 0) {
    return pool_sizes.sum(strings => strings.ceil_div(rooms[0])) <= rooms.size
  }

  samples.fewest_to_hold(pool_sizes, rooms) is not none
}

fn keep_least(edit costs: Costs, lengths: [Int], cost: Int) {
  edit least = costs.get_or_insert(lengths.sorted(), cost)
  least = min(least, cost)
}

// Tries every way to divide a face's panels into strings.
fn face_costs(panels: [Panel], junction_box: Point, limits: Limits, weight: Int) -> Costs {
  cables = least_cables(panels.map(panel => panel.center), junction_box)
  var by_set = List.filled(1 << panels.size, Costs())
  by_set[0][[]] = 0
  for string in 1..by_set.size {
    shades = members(string, panels.size).map(index => Int(panels[index].shade))
    if not (limits.shortest <= shades.size <= limits.longest) { continue }
    cost = cables[string] + weight * ((shades.max() else 0) * shades.size - shades.sum())

    // Strings are added in the order of their masks, so the others' masks add up to less.
    for others in 0..string {
      if (others & string) != 0 { continue }
      for lengths, so_far in copy by_set[others] {
        keep_least(edit by_set[others | string], lengths + [shades.size], so_far + cost)
      }
    }
  }

  by_set[by_set.size - 1]
}

// The shortest loop from the junction box through each set of points, by Held and Karp's method.
fn least_cables(points: [Point], junction_box: Point) -> List<Int> {
  // paths[set][last] is the shortest way through a set that ends at `last`.
  var paths = List.filled(1 << points.size, List.filled(points.size, 0)), loops: List<Int> = [0]
  for set in 1..paths.size {
    inside = members(set, points.size)
    for last in inside {
      rest = set - (1 << last)
      ways = inside
        .filter(other => other != last)
        .map(other => paths[rest][other] + gap(points[other], points[last]))
      paths[set][last] = ways.min() else gap(junction_box, points[last])
    }

    loops.push(inside.map(last => paths[set][last] + gap(points[last], junction_box)).min() else 0)
  }

  loops
}

fn members(set: Int, count: Int) -> List<Int> {
  List.filled_by(count, index => index).filter(index => (set >> index) % 2 == 1)
}

fn gap(a: Point, b: Point) -> Int {
  (a.x.units - b.x.units).abs() + (a.y.units - b.y.units).abs()
}
