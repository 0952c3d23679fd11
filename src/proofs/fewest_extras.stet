// Why no plan keeps the faces apart with fewer extra inputs than an Allotment finds. Such a plan
// gives each face its own set of the unequal inputs, and every load on them was tried.
part of apart

spec fn has_sizes(wiring: Plan, sizes: [Size]) -> Bool {
  sizes.size == wiring.roof.faces.size and every face, size in sizes {
    size == wiring.roof.panels.count(panel => panel.face == face)
  }
}

// No entry of `fewest` is beaten by putting `taken` panels on one more input.
spec fn has_tried(fewest: [Int], by_size: [Int], taken: Int) -> Bool {
  fewest.size == by_size.size and every size in 0..fewest.size {
    if 0 <= size - taken < by_size.size { fewest[size] <= by_size[size - taken] }
  }
}

spec fn adds_input(fewest: [Int], by_size: [Int], room: Int, limits: Limits) -> Bool {
  has_tried(fewest, by_size, 0) and every load: Load {
    if is_allowed_within(load, room, limits) {
      has_tried(fewest, by_size, load.strings * load.length)
    }
  }
}

spec fn is_never_beaten(by_size: [Int], limits: Limits) -> Bool {
  every loads: List<Load> {
    every size in 0..by_size.size {
      if can_take(loads, size, limits) { by_size[size] <= loads.size }
    }
  }
}

// There's a row for each set of the first `input_count` inputs, which adds its highest to the rest.
spec fn are_extras(extras: [List<Int>], input_count: Int, limits: Limits) -> Bool {
  if input_count <= 0 {
    return extras.size == 1 and is_never_beaten(extras[0], limits)
  }

  half = extras.size / 2
  room = limits.rooms.unequal.get(input_count - 1) else return false
  extras.size == 2 * half
    and half == pow2(input_count - 1)
    and are_extras(extras[..half], input_count - 1, limits)
    and every set in 0..half { adds_input(extras[half + set], extras[set], room, limits) }
}

proof fn one_more_row_each(extras: [List<Int>], added: [List<Int>], input: Int, limits: Limits) {
  require 0 <= input < limits.rooms.unequal.size, are_extras(extras, input, limits)
  require added.size == extras.size
  require every set in 0..extras.size {
    adds_input(added[set], extras[set], limits.rooms.unequal[input], limits)
  }

  claim are_extras(extras + added, input + 1, limits)
}

// Two sets of the first `input_count` inputs have none in common.
spec fn is_split(earlier: Int, own: Int, input_count: Int) -> Bool {
  claim if result {
    earlier >= 0 and own >= 0 and earlier + own < pow2(input_count)
  }

  if input_count <= 0 { return earlier == 0 and own == 0 }
  highest = pow2(input_count - 1)
  is_split(earlier, own, input_count - 1)
    or is_split(earlier - highest, own, input_count - 1)
    or is_split(earlier, own - highest, input_count - 1)
}

spec fn has_every_split(splits: [Split], input_count: Int) -> Bool {
  every split: Split {
    if is_split(split.earlier, split.own, input_count) { splits.has(split) }
  }
}

spec fn has_tried_split(fewest: [Int], earlier: [Int], own: [Int], split: Split) -> Bool {
  total = fewest.get(split.earlier + split.own) else return false
  before = earlier.get(split.earlier) else return false
  added = own.get(split.own) else return false
  total <= before + added
}

spec fn adds_face(
  fewest: [Int],
  earlier: [Int],
  extras: [List<Int>],
  size: Int,
  input_count: Int,
) -> Bool {
  every split: Split {
    if is_split(split.earlier, split.own, input_count) {
      fewest.get(split.earlier + split.own) is some(total)
        and earlier.get(split.earlier) is some(before)
        and extras.get(split.own) is some(by_size)
        and by_size.get(size) is some(added)
        and total <= before + added
    }
  }
}

// The set of the inputs below `end` that serve one face.
spec fn own_set(wiring: Plan, face: Int, end: Int) -> Int {
  claim 0 <= result < pow2(end)

  if end <= 0 { return 0 }
  own_set(wiring, face, end - 1) + if serves(wiring, end - 1, face) { pow2(end - 1) } else { 0 }
}

// The set of the inputs below `end` that serve the faces below `face_count`.
spec fn earlier_set(wiring: Plan, face_count: Int, end: Int) -> Int {
  claim 0 <= result < pow2(end)

  if end <= 0 { return 0 }
  is_taken = any face in 0..face_count { serves(wiring, end - 1, face) }
  earlier_set(wiring, face_count, end - 1) + if is_taken { pow2(end - 1) } else { 0 }
}

proof fn faces_split_the_inputs(wiring: Plan, face: Int, end: Int) {
  require plan.fits_apart(wiring), face >= 0
  claim is_split(earlier_set(wiring, face, end), own_set(wiring, face, end), end)
  claim earlier_set(wiring, face + 1, end)
    == earlier_set(wiring, face, end) + own_set(wiring, face, end)

  if end > 0 { faces_split_the_inputs(wiring, face, end - 1) }
}

proof fn a_face_needs_no_more(wiring: Plan, face: Int, extras: [List<Int>], end: Int) {
  spec rooms = wiring.limits.rooms
  spec on_extras = loads_between(wiring, face, rooms.unequal.size, rooms.count)
  spec size = panels_between(wiring, face, 0, end)
    + panels_between(wiring, face, rooms.unequal.size, rooms.count)

  require plan.fits_apart(wiring), are_extras(extras, end, wiring.limits), end >= 0

  claim extras.size == pow2(end) and size >= 0
  claim if extras[own_set(wiring, face, end)].get(size) is some(found) { found <= on_extras.size }

  if end == 0 {
    loads_take_their_panels(wiring, face, rooms.unequal.size, rooms.count)
  } else {
    a_face_needs_no_more(wiring, face, extras[..extras.size / 2], end - 1)
    an_input_is_a_load(wiring, face, end - 1)
    one_more_input(wiring, face, 0, end - 1)
  }
}

proof fn faces_need_no_more(wiring: Plan, allotment: Allotment, face_count: Int) {
  spec rooms = wiring.limits.rooms

  require plan.fits_apart(wiring),
    allotment.limits == wiring.limits,
    has_sizes(wiring, allotment.sizes)
  require 0 <= face_count <= allotment.sizes.size

  claim allotment.totals[face_count].get(earlier_set(wiring, face_count, rooms.unequal.size))
      is some(total)
    and total <= load_count(wiring, face_count, rooms.unequal.size, rooms.count)

  if face_count > 0 {
    spec face = face_count - 1
    faces_need_no_more(wiring, allotment, face)
    faces_split_the_inputs(wiring, face, rooms.unequal.size)
    a_face_needs_no_more(wiring, face, allotment.extras, rooms.unequal.size)
    inputs_take_the_face(wiring, face)
  }
}

proof fn no_plan_has_fewer_extras(wiring: Plan, allotment: Allotment) {
  spec rooms = wiring.limits.rooms

  require plan.fits_apart(wiring),
    allotment.limits == wiring.limits,
    has_sizes(wiring, allotment.sizes)

  claim any total in allotment.totals[allotment.sizes.size] {
    total <= rooms.count - rooms.unequal.size
  }

  faces_need_no_more(wiring, allotment, allotment.sizes.size)
  loads_fit_the_inputs(wiring, allotment.sizes.size, rooms.unequal.size, rooms.count)
}
