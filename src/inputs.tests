import random
import ./demand { Demand }
import ./equipment { Amps, Count }
import ./samples

// Each panel is a string by itself.
fn inputs_for(faces: [List<roof.Shade>], input_count: Count, per_input: Count = 2) -> List<Int> {
  layout = samples.grid_roof(faces)
  strings: List<List<PanelIndex>> = List.filled_by(layout.panels.size, panel => [panel])
  rooms = samples.limits(1, 1, input_count, per_input).rooms
  assign(layout, rooms, strings).map(string => Int(string.input))
}

test "strings don't share while inputs are spare" { expect inputs_for([[0, 0, 0]], 4) == [0, 1, 2] }

test "strings with like shade share" { expect inputs_for([[0, 50, 5, 45]], 2) == [0, 1, 0, 1] }

test "faces are mixed only when they have to be" {
  expect inputs_for([[0], [0, 50], [0]], 3) == [0, 1, 1, 2]
  expect inputs_for([[0], [0, 50], [0]], 2) == [0, 1, 1, 0]
}

test "a face that can have an input to itself isn't split between two others" {
  expect inputs_for([[0, 0], [0, 0], [0]], 2, per_input: 3) == [0, 0, 1, 1, 1]
}

type Few = Int where 1 <= it <= 3

test "any strings fit the inputs that they demand" (
  shapes: List<(Few, Few)>,
  per_input: Few,
  spare: Bool,
) {
  // Only a string's face and length matter here, so each repeats its face's one panel.
  strings = shapes.map(((face, length)) => List.filled(length, Size(face - 1)))
  var demand = Demand(samples.limits(1, 3, strings_per_input: per_input).rooms)
  for string in strings { demand.add(string.size) }
  expect demand.inputs
    == [1, 2, 3].sum(length => strings.count(string => string.size == length).ceil_div(per_input))

  input_count = max(demand.inputs, 1) + if spare { 1 } else { 0 }
  rooms = samples.limits(1, 3, input_count, per_input).rooms
  assigned = assign(samples.grid_roof([[0], [0], [0]]), rooms, strings)
  expect assigned.map(string => string.panels) == strings
  for input, sharing in assigned.group_by(string => string.input) {
    expect input < input_count and sharing.size <= per_input
    expect sharing.all(string => string.panels.size == sharing[0].panels.size)
  }
}

// The inputs that `strings` need if only those in `mixed` may share with other faces. Strings of
// one face and length are equal here, as above.
fn inputs_to_mix(mixed: [List<PanelIndex>], strings: [List<PanelIndex>], per_input: Int) -> Int {
  groups = strings.group_by(string => (string.size, if mixed.has(string) { -1 } else { string[0] }))
  groups.values().sum(group => group.size.ceil_div(per_input))
}

test "no face's strings of one length are mixed with others if they could be taken out" (
  seed: Int,
) {
  var rng = random.new(seed)
  per_input = rng.between(2, 5)
  strings =
    List.filled_by(rng.between(1, 20), _ => List.filled(rng.between(1, 2), Size(rng.below(5))))

  input_count = inputs_to_mix(strings, strings, per_input) + rng.below(3)
  rooms = samples.limits(1, 2, input_count, per_input).rooms
  assigned = assign(samples.grid_roof([[0], [0], [0], [0], [0]]), rooms, strings)
  expect assigned.all(string => string.input < input_count)

  mixed = assigned
    .filter(a => assigned.any(b => a.input == b.input and a.panels != b.panels))
    .map(string => string.panels)
  for freed in mixed {
    expect inputs_to_mix(mixed.filter(string => string != freed), strings, per_input) > input_count
  }
}

// Each panel is a string by itself.
fn inputs_among(rooms: [Int], face_sizes: [Int]) -> List<Int> {
  layout = samples.grid_roof(face_sizes.map(size => List.filled(size, roof.Shade(0))))
  strings: List<List<PanelIndex>> = List.filled_by(layout.panels.size, panel => [panel])
  assign(layout, samples.with_rooms(1, 1, rooms).rooms, strings).map(string => Int(string.input))
}

test "S1's group gets the lowest input that it can" {
  expect inputs_among([1, 2], [2, 1]) == [1, 1, 0]
  expect inputs_among([3, 1], [1, 3]) == [1, 0, 0, 0]
  expect inputs_among([0, 1, 3, 2], [1, 1]) == [1, 2]
}

test "a face is spread over small inputs, to leave the roomiest for another" {
  expect inputs_among([3, 2, 2], [4, 3]) == [1, 1, 2, 2, 0, 0, 0]
}

// Tries the inputs in order for each group in turn, so the first way that it finds is the lowest.
fn first_numbering(sizes: [Int], rooms: [Int], chosen: [Int]) -> List<Int>? {
  size = sizes.get(chosen.size) else return chosen
  for input, room in rooms {
    if room < size or chosen.has(input) { continue }
    return first_numbering(sizes, rooms, chosen + [input]) else continue
  }

  none
}

// Whether the inputs can hold `strings` if only those in `mixed` may share with other faces.
fn can_mix(mixed: [List<PanelIndex>], strings: [List<PanelIndex>], rooms: [Int]) -> Bool {
  groups = strings.group_by(string => (string.size, if mixed.has(string) { -1 } else { string[0] }))
  samples.fewest_to_hold(groups.map((_, group) => Int(group.size)), rooms) is not none
}

test "strings go on unequal inputs by the rules" {
  var rng = random.new(1), apart = 0, sharing = 0
  for _ in 0..2000 {
    rooms = List.filled_by(rng.between(2, 5), _ => rng.below(5))
    strings =
      List.filled_by(rng.between(1, 10), _ => List.filled(rng.between(1, 2), Size(rng.below(3))))
    if not can_mix(strings, strings, rooms) { continue }

    layout = samples.grid_roof([[0], [0], [0]])
    assigned = assign(layout, samples.with_rooms(1, 2, rooms).rooms, strings)
    groups = assigned.group_by(string => Int(string.input))
    expect groups.all((_, group) => group.all(string => string.panels.size == group[0].panels.size))
    expect groups.size == min(strings.size, rooms.count(room => room > 0))
    expect first_numbering(groups.map((_, group) => Int(group.size)), rooms, []) == groups.keys()

    mixed = assigned
      .filter(a => assigned.any(b => a.input == b.input and a.panels != b.panels))
      .map(string => string.panels)
    expect mixed.is_empty() == can_mix([], strings, rooms)
    for freed in mixed {
      expect not can_mix(mixed.filter(string => string != freed), strings, rooms)
    }

    if mixed.is_empty() { apart += 1 } else { sharing += 1 }
  }

  expect apart > 300 and sharing > 200
}

// A string's face, its length, and its last panel's shade. Its other panels have none.
type Shape = (Int, Int, roof.Shade)

// These strings, as `assign` leaves them. Each gives 10 A, so by default two need no fuse.
fn draft_of(rooms: [Int], shapes: [Shape], max_fuse: Amps = 15) -> Plan {
  var layout = samples.grid_roof([[], [], [], [], []]), strings = List<List<PanelIndex>>()
  for (face, length, shade) in shapes {
    strings.push(List.filled_by(length, at => Size(layout.panels.size + at)))
    row = samples.grid_roof([List.filled(length - 1, roof.Shade(0)) + [shade]])
    layout.panels.extend(row.panels.map(panel => roof.Panel { ..panel, face }))
  }

  unrated = samples.limits(1, 2, rooms.size, 1000).equipment
  max_amps = rooms.map(room => Amps.units(room * 1000 + 500))
  limits = plan.Limits.checked(samples.rated(unrated, 8, max_fuse, :for_each(max_amps)), 1, 2)
    else panic("the voltages were made to fit")
  Plan.checked(layout, limits, assign(layout, limits.rooms, strings))
}

fn inputs_in(wiring: Plan) -> List<Int> { wiring.strings.map(string => Int(string.input)) }

// Strings of one length, given as each face's shades.
fn shaped(faces: [List<roof.Shade>], length: Int = 2) -> List<Shape> {
  var shapes = List<Shape>()
  for face, shades in faces {
    for shade in shades { shapes.push((face, length, shade)) }
  }

  shapes
}

test "faces that are apart aren't mixed to save fuses" {
  draft = draft_of([3, 3], shaped([[0, 0, 0], [0]]))
  expect draft.fuse_count() == 3 and save_fuses(draft) == draft
}

test "unequal strings don't share to save fuses" {
  draft = draft_of([3, 3], shaped([[0, 0, 0]]) + shaped([[0]], length: 1))
  expect draft.fuse_count() == 3 and save_fuses(draft) == draft
}

test "a face with no fuse to save keeps its groups, though its least shaded is the smaller" {
  draft = draft_of([3, 3, 3, 3], shaped([[0, 10, 20], [30, 0, 20, 10]]))
  expect inputs_in(draft) == [0, 1, 1, 2, 3, 3, 3]
  expect inputs_in(save_fuses(draft)) == [0, 1, 1, 2, 3, 2, 3]
}

test "an input passes from one face to another" {
  draft = draft_of([3, 3, 3, 3], shaped([[30, 0, 20, 10], [0, 10, 20]]))
  expect inputs_in(draft) == [0, 1, 2, 2, 3, 3, 3]
  expect inputs_in(save_fuses(draft)) == [0, 1, 0, 1, 2, 2, 3]
}

test "where faces have to share, one that was alone joins them to save fuses, by shade" {
  draft = draft_of([3, 3], shaped([[0], [30], [10], [20]]))
  expect inputs_in(draft) == [0, 1, 1, 1] and inputs_in(save_fuses(draft)) == [0, 1, 0, 1]
}

test "where faces have to share, one stays alone if joining them would save no more" {
  draft = draft_of([3, 3, 3], shaped([[0, 50], [0], [30], [10], [20]]))
  expect inputs_in(draft) == [0, 0, 1, 2, 2, 2]
  expect inputs_in(save_fuses(draft)) == [0, 0, 1, 2, 1, 2]
}

fn lot_of(wiring: Plan, string: PanelString) -> LotId {
  LotId { length: string.panels.size, face: wiring.face_of(string) }
}

fn mixed_lots(wiring: Plan) -> Set<LotId> {
  mixed = wiring.mixed_inputs()
  Set.of(
    wiring.strings.filter(string => mixed.has(string.input)).map(string => lot_of(wiring, string))
  )
}

// The fewest fuses if only the lots in `mixed` may share with other faces.
fn fuses_to_mix(mixed: Set<LotId>, wiring: Plan, rooms: [Int], most_unfused: Int) -> Int? {
  pools = wiring.strings
    .map(string => lot_of(wiring, string))
    .group_by(lot => (lot.length, if mixed.has(lot) { -1 } else { lot.face }))
  samples.fewest_fuses(pools.map((_, pool) => Int(pool.size)), rooms, most_unfused)
}

test "moved strings keep the rules, and get the fewest fuses that trying every way finds" {
  var rng = random.new(1), saved_apart = 0, saved_sharing = 0, joined = 0
  for round in 0..3000 {
    (most_unfused, usual, faces) = (rng.between(2, 3), rng.between(3, 6), rng.between(1, 5))
    rooms =
      List.filled_by(rng.between(2, 4), _ => if round % 2 == 0 { usual } else { rng.below(7) })
    shapes: List<Shape> = List.filled_by(rng.between(4, 12), _ => {
      (rng.below(faces), if rng.chance(0.15) { 1 } else { 2 }, roof.Shade(rng.below(4)))
    })

    pool_sizes = samples.pool_sizes_of(shapes.map(((_, length, _)) => length))
    if samples.fewest_to_hold(pool_sizes, rooms) is none { continue }

    draft = draft_of(rooms, shapes, max_fuse: Amps.units(most_unfused * 1000 - 500))
    moved = save_fuses(draft)
    groups = moved.strings.group_by(string => Int(string.input))
    sizes = groups.map((_, group) => Int(group.size))
    expect groups.size == Set.of(inputs_in(draft)).size
    expect first_numbering(sizes, rooms, []) == groups.keys()
    expect moved.keeps_faces_apart() == draft.keeps_faces_apart()

    fuse_count = sizes.filter(size => size > most_unfused).sum()
    may_mix = if draft.keeps_faces_apart() {
      Set<LotId>()
    } else {
      Set.of(draft.strings.map(string => lot_of(draft, string)))
    }

    expect (round, fuses_to_mix(may_mix, draft, rooms, most_unfused)) == (round, some(fuse_count))
    expect (moved == draft) == (fuse_count == draft.fuse_count())

    // No lot is newly mixed unless that saves a fuse.
    mixed = mixed_lots(moved).union(mixed_lots(draft))
    for lot in mixed.difference(mixed_lots(draft)) {
      expect fuses_to_mix(mixed.difference(Set.of([lot])), draft, rooms, most_unfused) != fuse_count
      joined += 1
    }

    if moved == draft { continue }
    if moved.keeps_faces_apart() { saved_apart += 1 } else { saved_sharing += 1 }
  }

  expect saved_apart > 100 and saved_sharing > 100 and joined > 100
}

// Moves the least shaded string that's left, or the first of those, from one face or from any.
fn take_least_shaded(edit left: List<Member>, face: Int?) -> Member {
  least = left.find_min_by(
    member => (face is not none and face != member.face, member.shade, member.index)
  )
  left.remove(least else panic("a string is left"))
}

// README.md's two ways to divide a pool, one string at a time.
fn dealt_out(take left: List<Member>, sizes: GroupSizes, faces_first: Bool) -> Division {
  var groups = List.filled(sizes.size, Group())
  for rank, size in sizes {
    if size < 2 or not faces_first { continue }
    face = [0, 1, 2, 3, 4].first_where(face => left.count(member => member.face == face) >= size)
      else continue
    for _ in 0..size { groups[rank].push(take_least_shaded(edit left, face)) }
  }

  for rank, size in sizes {
    while groups[rank].size < size { groups[rank].push(take_least_shaded(edit left, none)) }
  }

  groups
}

fn with_several_faces(division: Division) -> Int {
  division.count(group => Set.of(group.map(member => member.face)).size > 1)
}

fn numbers_in(division: Division) -> List<List<Int>> {
  division.map(group => group.map(member => member.index).sorted()).sorted()
}

test "a pool is divided with faces first just when that mixes fewer inputs than shade alone" {
  var rng = random.new(1), fewer = 0, as_many = 0
  for _ in 0..5000 {
    sizes = List.filled_by(rng.between(2, 5), _ => rng.between(1, 4)).sorted().reversed()
    faces = rng.between(1, 5)
    var members = List.filled_by(sizes.sum(), index => Member {
      index,
      length: 2,
      face: rng.below(faces),
      shade: rng.below(4),
    })

    rng.shuffle(edit members)

    shade_alone = dealt_out(members, sizes, faces_first: false)
    faces_first = dealt_out(members, sizes, faces_first: true)
    saved = with_several_faces(shade_alone) - with_several_faces(faces_first)
    divided = divided_into([members], sizes)

    // The groups' sizes decide the fuses.
    expect sizes_of(divided) == sizes
    expect with_several_faces(divided) <= with_several_faces(shade_alone)
    expect numbers_in(divided) == numbers_in(if saved > 0 { faces_first } else { shade_alone })

    if numbers_in(faces_first) == numbers_in(shade_alone) { continue }
    if saved > 0 { fewer += 1 } else if saved == 0 { as_many += 1 }
  }

  expect fewer > 1000 and as_many > 100
}

// Three of the first face's four strings would fill the largest group, and both pairs would mix.
test "faces don't come first where that would mix more inputs" {
  faces = [1, 2, 3, 0, 0, 0, 0]
  members =
    List.filled_by(7, index => Member { index, length: 2, face: faces[index], shade: index })
  expect with_several_faces(dealt_out(members, [3, 2, 2], faces_first: true)) == 2
  expect numbers_in(divided_into([members], [3, 2, 2])) == [[0, 1, 2], [3, 4], [5, 6]]
}
