// The fewest inputs that keep the roof's faces apart. Faces that share no input only affect each
// other through which inputs they take, so this is worked out exactly, and never gives up.
part allotment, proofs/fewest_extras, proofs/plan_as_loads, proofs/fewest_loads

import ./plan { Limits, PanelString, Plan }

// The equal strings on one input.
pub data Load { strings: Int, length: Int }

// The fewest inputs that take some number of panels, and the load on one of them.
data Best { inputs: Int, last: Load }

spec fn is_allowed(load: Load, limits: Limits) -> Bool {
  is_allowed_within(load, limits.rooms.roomiest, limits)
}

spec fn is_allowed_within(load: Load, room: Int, limits: Limits) -> Bool {
  1 <= load.strings <= room and limits.shortest <= load.length <= limits.longest
}

// These loads are allowed, and take just this many panels.
spec fn can_take(loads: [Load], panel_count: Int, limits: Limits) -> Bool {
  loads.all(load => is_allowed(load, limits))
    and loads.sum(load => load.strings * load.length) == panel_count
}

// Has an entry for each number of panels up to `largest`, on inputs that are like the roomiest.
fn best_by_size(largest: Size, limits: Limits) -> List<Best?> {
  claim is_table(result, limits) and result.size == largest + 1

  var known: List<Best?> = [Best { inputs: 0, last: Load { strings: 0, length: 0 } }]
  while known.size <= largest {
    // Each entry is the best that one more load makes of those before it.
    invariant is_table(known, limits)

    known.push(next_best(known, limits))
  }

  known
}

// Returns the fewest loads that take just this many panels, or none if no allowed strings do.
pub fn fewest_loads(panel_count: Size, limits: Limits) -> List<Load>? {
  claim if result is some(loads) { can_take(loads, panel_count, limits) }
  claim every other: List<Load> {
    if can_take(other, panel_count, limits) { result is some(loads) and loads.size <= other.size }
  }

  known = best_by_size(panel_count, limits)
  prove every other: List<Load> {
    if can_take(other, panel_count, limits) {
      known[panel_count] is some(best) and best.inputs <= other.size
    }
  } by {
    no_loads_are_fewer(other, panel_count, known, limits)
  }

  var loads = List<Load>(), left = Int(panel_count)
  while left > 0 {
    invariant 0 <= left <= panel_count and can_take(loads, panel_count - left, limits)
    invariant if known[panel_count] is some(whole) {
      known[left] is some(rest) and loads.size + rest.inputs == whole.inputs
    }

    load = (try known[left]).last
    loads.push(load)
    left -= load.strings * load.length
  }

  loads
}

// Tries every load on top of the best for the rest. In a tie, longer strings win, to save cable.
fn next_best(known: [Best?], limits: Limits) -> Best? {
  claim is_best(result, known, limits)

  panel_count = known.size
  per_input = limits.rooms.roomiest
  var best: Best? = none
  for length in limits.shortest..=min(limits.longest, panel_count) {
    invariant is_reached(best, known, limits)

    for strings in 1..=min(per_input, panel_count / length) {
      invariant every load: Load {
        if is_allowed(load, limits)
            and (load.length < length or load.length == length and load.strings < strings) {
          not beats(load, best, known)
        }
      }

      rest = known[panel_count - strings * length] else continue
      if best is some(rival) and rival.inputs <= rest.inputs { continue }
      best = Best { inputs: rest.inputs + 1, last: Load { strings, length } }
    }
  }

  best
}

// `other` is a plan for the same job as `wiring`, and fits the inverter with the faces apart.
pub spec fn is_apart_for_job(other: Plan, wiring: Plan) -> Bool {
  other.roof == wiring.roof and other.limits == wiring.limits and plan.fits_apart(other)
}

// A number of inputs that keeps the faces apart, with any allowed strings and not just the plan's.
// If the inputs are equal, it's the fewest. Otherwise it counts all of them, however few are
// needed, and the fewest more that are like the roomiest.
pub fn sufficient_inputs(wiring: Plan) -> Int {
  claim every other: Plan {
    if is_apart_for_job(other, wiring) { result <= wiring.limits.rooms.count }
  }

  allotment = Allotment.of(wiring)
  extras = allotment.fewest_extras()
  prove every other: Plan {
    if is_apart_for_job(other, wiring) {
      wiring.limits.rooms.unequal.size + extras <= wiring.limits.rooms.count
    }
  } by {
    no_plan_has_fewer_extras(other, allotment)
  }

  wiring.limits.rooms.unequal.size + extras
}

fn lengths_by_face(wiring: Plan) -> List<List<Int>> {
  var lengths = List.filled(wiring.roof.faces.size, List<Int>())
  for string in wiring.strings { lengths[wiring.face_index(string)].push(string.panels.size) }
  lengths
}

// The number of strings of each length.
fn pool_sizes_of(lengths: [Int]) -> List<Int> {
  lengths.group_by(length => length).map((_, equal) => Int(equal.size))
}

// Whether the plan's own strings could be put on the inverter with no two faces on one input.
pub fn can_separate(wiring: Plan) -> Bool {
  wiring.limits.rooms.can_hold(lengths_by_face(wiring).flat_map(lengths => pool_sizes_of(lengths)))
}

// Returns lengths for each face that keep the faces apart, if the inverter has the inputs for it.
// Saving an input can take many more strings, which the search seldom undoes on a large face. So
// this changes no more of the plan's faces than it must, starting with those that gain the fewest.
pub fn fitting_lengths(wiring: Plan) -> List<List<Int>> {
  rooms = wiring.limits.rooms
  var chosen = lengths_by_face(wiring), pool_sizes = chosen.map(lengths => pool_sizes_of(lengths))
  loads = Allotment.of(wiring).loads_by_face()
  var recuts = List.filled_by(chosen.size, face => {
    (face, loads[face].flat_map(load => List.filled(load.strings, load.length)))
  })

  recuts.sort_by(((face, lengths)) => lengths.size - chosen[face].size)
  for (face, lengths) in recuts {
    saved = pool_sizes[face].sum(strings => rooms.inputs_for(strings)) - loads[face].size
    if not rooms.may_fit_better(inputs_saved: saved) { continue }
    if rooms.can_hold(pool_sizes.flat_map(of_face => of_face)) { break }
    chosen[face] = lengths
    pool_sizes[face] = pool_sizes_of(lengths)
  }

  chosen
}

// This is the one case in which the new plan may be worse than an old plan that fits.
pub fn only_old_must_mix(before: Plan, after: Plan) -> Bool {
  after.keeps_faces_apart() and before.fits_inverter() and not can_separate(before)
}
