import random
import ./old_plan
import ./roof { Shade }
import ./samples { old_plan_for, shed, unshaded }

test "more strings can take fewer inputs" {
  expect fewest_loads(9, samples.limits(3, 5, strings_per_input: 3))
    == [Load { strings: 3, length: 3 }]
  expect fewest_loads(9, samples.limits(3, 5, strings_per_input: 2))
    == [Load { strings: 1, length: 5 }, Load { strings: 1, length: 4 }]
}

test "a face with no panels takes no input" {
  var work = shed()
  work.roof.faces.push(work.roof.faces[0])
  expect sufficient_inputs(old_plan.make(work)) == 2
}

// On one input, the large face would need 31 strings of 7, where 20 longer ones do on two.
test "an input is saved on the face where that adds the fewest strings, and on no more" {
  faces = unshaded([217, 21, 21])
  limits = samples.limits(6, 11, inputs: 5, strings_per_input: 200)
  expect fitting_lengths(old_plan_for(faces, limits)).map(lengths => Int(lengths.size))
    == [20, 3, 2]
}

// Tries every way to cut what's left into strings, and returns none if there's no way.
fn fewest_by_trying(left: Int, chosen: [Int], limits: Limits) -> Int? {
  per_input = limits.equipment.inverter.strings_per_input
  if left == 0 {
    return chosen.group_by(length => length).values().sum(equal => equal.size.ceil_div(per_input))
  }

  var counts = List<Int>()
  for length in limits.shortest..=min(chosen.last() else limits.longest, left) {
    counts.push(fewest_by_trying(left - length, chosen + [length], limits) else continue)
  }

  counts.min()
}

test "a face takes as few inputs as trying every cut finds" {
  (shortest, per_input) = (each(2..7), each(1, 2, 3, 5, 1_000_000))
  limits = samples.limits(shortest, shortest + each(0..5), strings_per_input: per_input)
  for size in 0..=40 {
    found = fewest_loads(size, limits)
    expect (size, found.map(loads => Int(loads.size))) == (size, fewest_by_trying(size, [], limits))
    loads = found else continue
    expect loads.sum(load => load.strings * load.length) == size
    expect loads.all(load => limits.allows(load.length) and 1 <= load.strings <= per_input)
  }
}

// Tries each string that isn't placed yet on every input. `placed` has the earlier ones' inputs.
fn can_place_apart(wiring: Plan, placed: [Int]) -> Bool {
  string = wiring.strings.get(placed.size) else return true
  inverter = wiring.limits.equipment.inverter
  for input in 0..inverter.inputs {
    var partners = List<PanelString>()
    for index, taken in placed {
      if taken == input { partners.push(wiring.strings[index]) }
    }

    is_alike = partners.all(
      other => other.panels.size == string.panels.size
        and wiring.face_index(other) == wiring.face_index(string)
    )
    has_room = partners.size < inverter.strings_per_input
    if is_alike and has_room and can_place_apart(wiring, placed + [input]) { return true }
  }

  false
}

test "an old plan's strings can be separated just when trying every input finds a way" {
  var rng = random.new(1), separable = 0
  for _ in 0..200 {
    faces = List.filled_by(rng.between(1, 3), _ => List.filled(rng.between(2, 12), Shade(0)))
    limits = samples.limits(2, rng.between(3, 5), rng.between(1, 5), rng.between(1, 3))
    before = old_plan_for(faces, limits)
    expect can_separate(before) == can_place_apart(before, [])
    if can_separate(before) { separable += 1 }
  }

  expect 50 < separable < 150
}

test "a face is recut to suit unequal inputs" {
  before = old_plan_for(unshaded([10]), samples.with_rooms(1, 3, [3, 1]))
  expect not can_separate(before) and sufficient_inputs(before) == 2
  expect fitting_lengths(before)[0].sorted() == [1, 3, 3, 3]
}

test "the count has all the inverter's inputs, and extra ones like its roomiest" {
  expect sufficient_inputs(old_plan_for(unshaded([4, 4, 8]), samples.with_rooms(4, 4, [0, 1, 2])))
    == 4
  expect sufficient_inputs(old_plan_for(unshaded([8, 8, 8]), samples.with_rooms(4, 4, [1, 2]))) == 4
}

// Tries each input with every load on every face, and with none. `left` has the faces' panels.
fn can_wire_apart(left: [Int], rooms: [Int], limits: Limits) -> Bool {
  if left.sum() > rooms.sum() * limits.longest { return false }
  room = rooms.first() else return true
  for face, size in left {
    for length in limits.shortest..=limits.longest {
      for strings in 1..=min(room, size / length) {
        var rest = copy left
        rest[face] -= strings * length
        if can_wire_apart(rest, rooms[1..], limits) { return true }
      }
    }
  }

  can_wire_apart(left, rooms[1..], limits)
}

test "unequal inputs keep the faces apart just when trying every load finds a way" {
  var rng = random.new(1), recut = 0, short_of_inputs = 0
  for _ in 0..1000 {
    rooms = List.filled_by(rng.between(1, 3), _ => rng.below(4)) + [rng.between(1, 4)]
    limits = samples.with_rooms(2, rng.between(3, 5), rooms)

    // These faces would just fill the inputs, but for a few more panels.
    var sizes = List.filled_by(rng.between(1, 3), _ => if rng.chance(0.3) { 2 } else { 0 })
    for room in rooms {
      sizes[rng.below(sizes.size)] += room * rng.between(2, limits.longest)
    }

    before = old_plan_for(unshaded(sizes), limits)

    var enough = copy rooms
    while not can_wire_apart(sizes, enough, limits) { enough.push(limits.rooms.roomiest) }
    expect (sizes, rooms, max(sufficient_inputs(before), rooms.size)) == (sizes, rooms, enough.size)
    if enough.size > rooms.size {
      short_of_inputs += 1
      continue
    }

    lengths = fitting_lengths(before)
    expect lengths.map(of_face => of_face.sum()) == sizes
    expect lengths.all(of_face => of_face.all(length => limits.allows(length)))
    expect samples.fewest_to_hold(
      lengths.flat_map(of_face => samples.pool_sizes_of(of_face)),
      rooms,
    ) is not none
    if not can_separate(before) { recut += 1 }
  }

  expect recut > 20 and short_of_inputs > 50
}
