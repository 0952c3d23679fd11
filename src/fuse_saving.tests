import random
import ./equipment { Amps }
import ./inputs
import ./plan { PanelString }
import ./roof { PanelIndex }
import ./samples

// A string's face, its length, and its last panel's shade. Its other panels have none.
type Shape = (Int, Int, roof.Shade)

// These strings, as `inputs.assign` leaves them. Each gives 10 A, so by default two need no fuse.
fn draft_of(rooms: [Int], shapes: [Shape], max_fuse: Amps = 15) -> Plan {
  var layout = samples.grid_roof([[], [], [], [], []]), strings = List<List<PanelIndex>>()
  for (face, length, shade) in shapes {
    strings.push(List.filled_by(length, at => Size(layout.panels.size + at)))
    row = samples.grid_roof([List.filled(length - 1, roof.Shade(0)) + [shade]])
    layout.panels.extend(row.panels.map(panel => roof.Panel { ..panel, face }))
  }

  unrated = samples.limits(1, 2, rooms.size, 1000).equipment
  max_amps = rooms.map(room => Amps.units(room * 1000 + 500))
  limits = plan.Limits.checked(samples.rated(unrated, 8, max_fuse, :for_each(max_amps)), 1, 2)
    else panic("the voltages were made to fit")
  Plan.checked(layout, limits, inputs.assign(layout, limits.rooms, strings))
}

fn inputs_in(wiring: Plan) -> List<Int> { wiring.strings.map(string => Int(string.input)) }

// Strings of one length, given as each face's shades.
fn shaped(faces: [List<roof.Shade>], length: Int = 2) -> List<Shape> {
  var shapes = List<Shape>()
  for face, shades in faces {
    for shade in shades { shapes.push((face, length, shade)) }
  }

  shapes
}

test "faces that are apart aren't mixed to save fuses" {
  draft = draft_of([3, 3], shaped([[0, 0, 0], [0]]))
  expect draft.fuse_count() == 3 and save_fuses(draft) == draft
}

test "unequal strings don't share to save fuses" {
  draft = draft_of([3, 3], shaped([[0, 0, 0]]) + shaped([[0]], length: 1))
  expect draft.fuse_count() == 3 and save_fuses(draft) == draft
}

test "a face with no fuse to save keeps its groups, though its least shaded is the smaller" {
  draft = draft_of([3, 3, 3, 3], shaped([[0, 10, 20], [30, 0, 20, 10]]))
  expect inputs_in(draft) == [0, 1, 1, 2, 3, 3, 3]
  expect inputs_in(save_fuses(draft)) == [0, 1, 1, 2, 3, 2, 3]
}

test "an input passes from one face to another" {
  draft = draft_of([3, 3, 3, 3], shaped([[30, 0, 20, 10], [0, 10, 20]]))
  expect inputs_in(draft) == [0, 1, 2, 2, 3, 3, 3]
  expect inputs_in(save_fuses(draft)) == [0, 1, 0, 1, 2, 2, 3]
}

test "where faces have to share, one that was alone joins them to save fuses, by shade" {
  draft = draft_of([3, 3], shaped([[0], [30], [10], [20]]))
  expect inputs_in(draft) == [0, 1, 1, 1] and inputs_in(save_fuses(draft)) == [0, 1, 0, 1]
}

test "where faces have to share, one stays alone if joining them would save no more" {
  draft = draft_of([3, 3, 3], shaped([[0, 50], [0], [30], [10], [20]]))
  expect inputs_in(draft) == [0, 0, 1, 2, 2, 2]
  expect inputs_in(save_fuses(draft)) == [0, 0, 1, 2, 1, 2]
}

fn lot_of(wiring: Plan, string: PanelString) -> LotId {
  LotId { length: string.panels.size, face: wiring.face_index(string) }
}

fn mixed_lots(wiring: Plan) -> Set<LotId> {
  mixed = wiring.mixed_inputs()
  Set.of(
    wiring.strings.filter(string => mixed.has(string.input)).map(string => lot_of(wiring, string))
  )
}

// The fewest fuses if only the lots in `mixed` may share with other faces.
fn fuses_to_mix(mixed: Set<LotId>, wiring: Plan, rooms: [Int], most_unfused: Int) -> Int? {
  pools = wiring.strings
    .map(string => lot_of(wiring, string))
    .group_by(lot => (lot.length, if mixed.has(lot) { -1 } else { lot.face }))
  samples.fewest_fuses(pools.map((_, pool) => Int(pool.size)), rooms, most_unfused)
}

test "moved strings keep the rules, and get the fewest fuses that trying every way finds" {
  var rng = random.new(1), saved_apart = 0, saved_sharing = 0, joined = 0
  for round in 0..3000 {
    (most_unfused, usual, faces) = (rng.between(2, 3), rng.between(3, 6), rng.between(1, 5))
    rooms =
      List.filled_by(rng.between(2, 4), _ => if round % 2 == 0 { usual } else { rng.below(7) })
    shapes: List<Shape> = List.filled_by(rng.between(4, 12), _ => {
      (rng.below(faces), if rng.chance(0.15) { 1 } else { 2 }, roof.Shade(rng.below(4)))
    })

    pool_sizes = samples.pool_sizes_of(shapes.map(((_, length, _)) => length))
    if samples.fewest_to_hold(pool_sizes, rooms) is none { continue }

    draft = draft_of(rooms, shapes, max_fuse: Amps.units(most_unfused * 1000 - 500))
    moved = save_fuses(draft)
    groups = moved.strings.group_by(string => Int(string.input))
    sizes = groups.map((_, group) => Int(group.size))
    expect groups.size == Set.of(inputs_in(draft)).size
    expect samples.first_numbering(sizes, rooms, []) == groups.keys()
    expect moved.keeps_faces_apart() == draft.keeps_faces_apart()

    fuse_count = sizes.filter(size => size > most_unfused).sum()
    may_mix = if draft.keeps_faces_apart() {
      Set<LotId>()
    } else {
      Set.of(draft.strings.map(string => lot_of(draft, string)))
    }

    expect (round, fuses_to_mix(may_mix, draft, rooms, most_unfused)) == (round, some(fuse_count))
    expect (moved == draft) == (fuse_count == draft.fuse_count())

    // No lot is newly mixed unless that saves a fuse.
    mixed = mixed_lots(moved).union(mixed_lots(draft))
    for lot in mixed.difference(mixed_lots(draft)) {
      expect fuses_to_mix(mixed.difference(Set.of([lot])), draft, rooms, most_unfused) != fuse_count
      joined += 1
    }

    if moved == draft { continue }
    if moved.keeps_faces_apart() { saved_apart += 1 } else { saved_sharing += 1 }
  }

  expect saved_apart > 100 and saved_sharing > 100 and joined > 100
}

// Moves the least shaded string that's left, or the first of those, from one face or from any.
fn take_least_shaded(edit left: List<Member>, face: Int?) -> Member {
  least = left.find_min_by(
    member => (face is not none and face != member.face, member.shade, member.index)
  )
  left.remove(least else panic("a string is left"))
}

// README.md's two ways to divide a pool, one string at a time.
fn dealt_out(take left: List<Member>, sizes: GroupSizes, faces_first: Bool) -> Division {
  var groups = List.filled(sizes.size, Group())
  for rank, size in sizes {
    if size < 2 or not faces_first { continue }
    face = [0, 1, 2, 3, 4].first_where(face => left.count(member => member.face == face) >= size)
      else continue
    for _ in 0..size { groups[rank].push(take_least_shaded(edit left, face)) }
  }

  for rank, size in sizes {
    while groups[rank].size < size { groups[rank].push(take_least_shaded(edit left, none)) }
  }

  groups
}

fn with_several_faces(division: Division) -> Int {
  division.count(group => Set.of(group.map(member => member.face)).size > 1)
}

fn numbers_in(division: Division) -> List<List<Int>> {
  division.map(group => group.map(member => member.index).sorted()).sorted()
}

test "a pool is divided with faces first just when that mixes fewer inputs than shade alone" {
  var rng = random.new(1), fewer = 0, as_many = 0
  for _ in 0..5000 {
    sizes = List.filled_by(rng.between(2, 5), _ => rng.between(1, 4)).sorted().reversed()
    faces = rng.between(1, 5)
    var members = List.filled_by(sizes.sum(), index => Member {
      index,
      length: 2,
      face: rng.below(faces),
      shade: rng.below(4),
    })

    rng.shuffle(edit members)

    shade_alone = dealt_out(members, sizes, faces_first: false)
    faces_first = dealt_out(members, sizes, faces_first: true)
    saved = with_several_faces(shade_alone) - with_several_faces(faces_first)
    divided = divided_into([members], sizes)

    // The groups' sizes decide the fuses.
    expect sizes_of(divided) == sizes
    expect with_several_faces(divided) <= with_several_faces(shade_alone)
    expect numbers_in(divided) == numbers_in(if saved > 0 { faces_first } else { shade_alone })

    if numbers_in(faces_first) == numbers_in(shade_alone) { continue }
    if saved > 0 { fewer += 1 } else if saved == 0 { as_many += 1 }
  }

  expect fewer > 1000 and as_many > 100
}

// Three of the first face's four strings would fill the largest group, and both pairs would mix.
test "faces don't come first where that would mix more inputs" {
  faces = [1, 2, 3, 0, 0, 0, 0]
  members =
    List.filled_by(7, index => Member { index, length: 2, face: faces[index], shade: index })
  expect with_several_faces(dealt_out(members, [3, 2, 2], faces_first: true)) == 2
  expect numbers_in(divided_into([members], [3, 2, 2])) == [[0, 1, 2], [3, 4], [5, 6]]
}
