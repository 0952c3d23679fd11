// Roofs and equipment that the tests share.
import random
import ./equipment {
  Amps, CellTemperatures, Count, Equipment, Inverter, MaxAmps, PanelModel, Volts,
}
import ./job { Job }
import ./old_plan
import ./plan { Limits, Plan }
import ./roof { Face, Meters, Panel, Point, Roof, Shade }

pub const shed_file: Str = embed "../examples/shed.json"
pub const house_file: Str = embed "../examples/house.json"

// Its front has panels 0 to 5, in rows of two with the right one shaded. Its back has 6 and 7.
pub fn shed() -> Job { Job.parse(shed_file) }

// A job file with currents added. A field that's given as "" is left out.
pub fn with_currents(
  isc: Str = "13.9",
  max_fuse: Str = "25",
  max_amps: Str = "[40, 20]",
  contents: Str = shed_file,
) -> Text {
  contents
    .replace(`"voc":`, field("isc", isc) + field("max_fuse", max_fuse) + `"voc":`)
    .replace(`"inputs":`, field("max_amps", max_amps) + `"inputs":`)
}

fn field(name: Str, value: Str) -> Text {
  if value == "" { "" } else { "\"{name}\": {value}, " }
}

// The limits of some equipment that allows just these lengths.
pub fn limits(
  shortest: Int,
  longest: Int,
  inputs: Count = 99,
  strings_per_input: Count = 2,
) -> Limits {
  figures = Equipment {
    panel: PanelModel { voc: 50, vmp: 40, voc_coefficient: -0.3, vmp_coefficient: -0.4 },
    inverter: Inverter {
      min_volts: Volts.units(4000 * shortest),
      max_volts: Volts.units(5000 * longest),
      inputs,
      strings_per_input,
    },
    cell_temperatures: CellTemperatures { coldest: 25, hottest: 25 },
  }

  Limits.checked(figures, shortest, longest) else panic("the voltages were made to fit")
}

pub fn rated(figures: Equipment, isc: Amps, max_fuse: Amps, max_amps: MaxAmps) -> Equipment {
  Equipment {
    ..figures,
    panel: PanelModel { ..figures.panel, isc, max_fuse },
    inverter: Inverter { ..figures.inverter, max_amps },
  }
}

// The limits of some equipment whose currents leave its inputs these rooms. A string gives 2 A.
pub fn with_rooms(shortest: Int, longest: Int, rooms: [Int]) -> Limits {
  max_amps = rooms.map(room => Amps.units(room * 200 + 100))
  figures =
    rated(limits(shortest, longest, rooms.size, 1000).equipment, 1.6, 12, :for_each(max_amps))
  Limits.checked(figures, shortest, longest) else panic("the voltages were made to fit")
}

// Equal or unequal rooms for about this many strings, with few to spare.
pub fn tight_rooms(edit rng: random.Rng, strings: Int, inputs: Int) -> List<Int> {
  usual = strings.ceil_div(inputs) + rng.below(3)
  spread = if rng.chance(0.5) { 0 } else { usual / 2 }
  List.filled_by(inputs, _ => usual + rng.between(-spread, spread))
}

// The fewest strings for one face, or none if the inputs can't hold it. It tries each input with
// every number of strings of every length.
pub fn fewest_strings(size: Int, shortest: Int, longest: Int, rooms: [Int]) -> Int? {
  var by_panels = Map<Int, Int>.of_pairs([(0, 0)])
  for room in rooms {
    for panels, strings in copy by_panels {
      for length in shortest..=longest {
        for count in 1..=min(room, (size - panels) / length) {
          edit fewest = by_panels.get_or_insert(panels + count * length, strings + count)
          fewest = min(fewest, strings + count)
        }
      }
    }
  }

  by_panels.get(size)
}

// The number of strings of each length.
pub fn pool_sizes_of(lengths: [Int]) -> List<Int> {
  Set.of(lengths).map(length => Int(lengths.count(other => other == length)))
}

// The fewest inputs that hold these numbers of strings with no two pools on one input, or none if
// they can't. It tries each input on every pool, and on none.
pub fn fewest_to_hold(pool_sizes: [Int], rooms: [Int]) -> Int? {
  if pool_sizes.all(strings => strings <= 0) { return 0 }
  room = try rooms.first()

  var counts: List<Int?> = [fewest_to_hold(pool_sizes, rooms[1..])]
  for pool, strings in pool_sizes {
    if strings <= 0 { continue }
    var left = copy pool_sizes
    left[pool] -= room
    counts.push(fewest_to_hold(left, rooms[1..]).map(count => count + 1))
  }

  counts.filter_map(count => count).min()
}

// The fewest fuses for these numbers of strings with no two pools on one input, or none if the
// inputs can't hold them. It tries each input with every number of strings from every pool.
pub fn fewest_fuses(pool_sizes: [Int], rooms: [Int], most_unfused: Int) -> Int? {
  if pool_sizes.sum() > rooms.sum() { return none }
  room = rooms.first() else return 0

  var counts: List<Int?> = [fewest_fuses(pool_sizes, rooms[1..], most_unfused)]
  for pool, strings in pool_sizes {
    for taken in 1..=min(room, strings) {
      var left = copy pool_sizes
      left[pool] -= taken
      fuses = if taken > most_unfused { taken } else { 0 }
      counts.push(fewest_fuses(left, rooms[1..], most_unfused).map(count => count + fuses))
    }
  }

  counts.filter_map(count => count).min()
}

// Tries the inputs in order for each group in turn, so the first way that it finds is the lowest.
pub fn first_numbering(sizes: [Int], rooms: [Int], chosen: [Int]) -> List<Int>? {
  size = sizes.get(chosen.size) else return chosen
  for input, room in rooms {
    if room < size or chosen.has(input) { continue }
    return first_numbering(sizes, rooms, chosen + [input]) else continue
  }

  none
}

// Each face is given as its panels' shades. The panels are a meter square, in rows of `columns`.
pub fn grid_roof(faces: [List<Shade>], columns: Int = 4) -> Roof {
  var layout = Roof { faces: [], panels: [] }
  for face, shades in faces {
    layout.faces.push(Face {
      name: "F{face}",
      panel_width: 1,
      panel_height: 1,
      junction_box: Point { x: 0, y: -1 },
    })

    for index, shade in shades {
      center = Point {
        x: Meters.units(index % columns * 1000),
        y: Meters.units(index / columns * 1000),
      }

      layout.panels.push(Panel { id: "P{layout.panels.size}", face, center, shade })
    }
  }

  layout
}

// Faces of these sizes, as `grid_roof` takes them.
pub fn unshaded(sizes: [Int]) -> List<List<Shade>> {
  sizes.map(size => List.filled(size, Shade(0)))
}

pub fn old_plan_for(faces: [List<Shade>], allowed: Limits) -> Plan {
  old_plan.make(Job { title: "Test", equipment: allowed.equipment, roof: grid_roof(faces) })
}
