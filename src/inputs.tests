import random
import ./demand { Demand }
import ./equipment { Count }
import ./samples

// Each panel is a string by itself.
fn inputs_for(faces: [List<roof.Shade>], input_count: Count, per_input: Count = 2) -> List<Int> {
  layout = samples.grid_roof(faces)
  strings: List<List<PanelIndex>> = List.filled_by(layout.panels.size, panel => [panel])
  rooms = samples.limits(1, 1, input_count, per_input).rooms
  assign(layout, rooms, strings).map(string => Int(string.input))
}

test "strings don't share while inputs are spare" { expect inputs_for([[0, 0, 0]], 4) == [0, 1, 2] }

test "strings with like shade share" { expect inputs_for([[0, 50, 5, 45]], 2) == [0, 1, 0, 1] }

test "faces are mixed only when they have to be" {
  expect inputs_for([[0], [0, 50], [0]], 3) == [0, 1, 1, 2]
  expect inputs_for([[0], [0, 50], [0]], 2) == [0, 1, 1, 0]
}

test "a face that can have an input to itself isn't split between two others" {
  expect inputs_for([[0, 0], [0, 0], [0]], 2, per_input: 3) == [0, 0, 1, 1, 1]
}

type Few = Int where 1 <= it <= 3

test "any strings fit the inputs that they demand" (
  shapes: List<(Few, Few)>,
  per_input: Few,
  spare: Bool,
) {
  // Only a string's face and length matter here, so each repeats its face's one panel.
  strings = shapes.map(((face, length)) => List.filled(length, Size(face - 1)))
  var demand = Demand(samples.limits(1, 3, strings_per_input: per_input).rooms)
  for string in strings { demand.add(string.size) }
  expect demand.inputs
    == [1, 2, 3].sum(length => strings.count(string => string.size == length).ceil_div(per_input))

  input_count = max(demand.inputs, 1) + if spare { 1 } else { 0 }
  rooms = samples.limits(1, 3, input_count, per_input).rooms
  assigned = assign(samples.grid_roof([[0], [0], [0]]), rooms, strings)
  expect assigned.map(string => string.panels) == strings
  for input, sharing in assigned.group_by(string => string.input) {
    expect input < input_count and sharing.size <= per_input
    expect sharing.all(string => string.panels.size == sharing[0].panels.size)
  }
}

// The inputs that `strings` need if only those in `mixed` may share with other faces. Strings of
// one face and length are equal here, as above.
fn inputs_to_mix(mixed: [List<PanelIndex>], strings: [List<PanelIndex>], per_input: Int) -> Int {
  groups = strings.group_by(string => (string.size, if mixed.has(string) { -1 } else { string[0] }))
  groups.values().sum(group => group.size.ceil_div(per_input))
}

test "no face's strings of one length are mixed with others if they could be taken out" (
  seed: Int,
) {
  var rng = random.new(seed)
  per_input = rng.between(2, 5)
  strings =
    List.filled_by(rng.between(1, 20), _ => List.filled(rng.between(1, 2), Size(rng.below(5))))

  input_count = inputs_to_mix(strings, strings, per_input) + rng.below(3)
  rooms = samples.limits(1, 2, input_count, per_input).rooms
  assigned = assign(samples.grid_roof([[0], [0], [0], [0], [0]]), rooms, strings)
  expect assigned.all(string => string.input < input_count)

  mixed = assigned
    .filter(a => assigned.any(b => a.input == b.input and a.panels != b.panels))
    .map(string => string.panels)
  for freed in mixed {
    expect inputs_to_mix(mixed.filter(string => string != freed), strings, per_input) > input_count
  }
}

// Each panel is a string by itself.
fn inputs_among(rooms: [Int], face_sizes: [Int]) -> List<Int> {
  layout = samples.grid_roof(face_sizes.map(size => List.filled(size, roof.Shade(0))))
  strings: List<List<PanelIndex>> = List.filled_by(layout.panels.size, panel => [panel])
  assign(layout, samples.with_rooms(1, 1, rooms).rooms, strings).map(string => Int(string.input))
}

test "S1's group gets the lowest input that it can" {
  expect inputs_among([1, 2], [2, 1]) == [1, 1, 0]
  expect inputs_among([3, 1], [1, 3]) == [1, 0, 0, 0]
  expect inputs_among([0, 1, 3, 2], [1, 1]) == [1, 2]
}

test "a face is spread over small inputs, to leave the roomiest for another" {
  expect inputs_among([3, 2, 2], [4, 3]) == [1, 1, 2, 2, 0, 0, 0]
}

// Whether the inputs can hold `strings` if only those in `mixed` may share with other faces.
fn can_mix(mixed: [List<PanelIndex>], strings: [List<PanelIndex>], rooms: [Int]) -> Bool {
  groups = strings.group_by(string => (string.size, if mixed.has(string) { -1 } else { string[0] }))
  samples.fewest_to_hold(groups.map((_, group) => Int(group.size)), rooms) is not none
}

test "strings go on unequal inputs by the rules" {
  var rng = random.new(1), apart = 0, sharing = 0
  for _ in 0..2000 {
    rooms = List.filled_by(rng.between(2, 5), _ => rng.below(5))
    strings =
      List.filled_by(rng.between(1, 10), _ => List.filled(rng.between(1, 2), Size(rng.below(3))))
    if not can_mix(strings, strings, rooms) { continue }

    layout = samples.grid_roof([[0], [0], [0]])
    assigned = assign(layout, samples.with_rooms(1, 2, rooms).rooms, strings)
    groups = assigned.group_by(string => Int(string.input))
    expect groups.all((_, group) => group.all(string => string.panels.size == group[0].panels.size))
    expect groups.size == min(strings.size, rooms.count(room => room > 0))
    expect samples.first_numbering(groups.map((_, group) => Int(group.size)), rooms, [])
      == groups.keys()

    mixed = assigned
      .filter(a => assigned.any(b => a.input == b.input and a.panels != b.panels))
      .map(string => string.panels)
    expect mixed.is_empty() == can_mix([], strings, rooms)
    for freed in mixed {
      expect not can_mix(mixed.filter(string => string != freed), strings, rooms)
    }

    if mixed.is_empty() { apart += 1 } else { sharing += 1 }
  }

  expect apart > 300 and sharing > 200
}
