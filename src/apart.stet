// The fewest inputs that keep the roof's faces apart. Faces that share no input don't affect each
// other, so this is worked out exactly, a face at a time, and never gives up.
part proofs/fewest_inputs, proofs/fewest_loads

import ./equipment { Inverter }
import ./inputs { Demand }
import ./plan { Limits, PanelString, Plan }

// The equal strings on one input.
pub data Load { strings: Int, length: Int }

// The fewest inputs that take some number of panels, and the load on one of them.
data Best { inputs: Int, last: Load }

spec fn is_allowed(load: Load, limits: Limits) -> Bool {
  1 <= load.strings <= limits.equipment.inverter.strings_per_input
    and limits.shortest <= load.length <= limits.longest
}

// These loads are allowed, and take just this many panels.
spec fn can_take(loads: [Load], panel_count: Int, limits: Limits) -> Bool {
  loads.all(load => is_allowed(load, limits))
    and loads.sum(load => load.strings * load.length) == panel_count
}

// Returns the fewest loads that take just this many panels, or none if no allowed strings do.
pub fn fewest_loads(panel_count: Size, limits: Limits) -> List<Load>? {
  claim if result is some(loads) { can_take(loads, panel_count, limits) }
  claim every other: List<Load> {
    if can_take(other, panel_count, limits) { result is some(loads) and loads.size <= other.size }
  }

  // This has an entry for each number of panels.
  var known: List<Best?> = [Best { inputs: 0, last: Load { strings: 0, length: 0 } }]
  while known.size <= panel_count {
    // Each entry is the best that one more load makes of those before it.
    invariant is_table(known, limits)

    known.push(next_best(known, limits))
  }

  prove every other: List<Load> {
    if can_take(other, panel_count, limits) {
      known[panel_count] is some(best) and best.inputs <= other.size
    }
  } by {
    no_loads_are_fewer(other, panel_count, known, limits)
  }

  var loads = List<Load>(), left = Int(panel_count)
  while left > 0 {
    invariant 0 <= left <= panel_count and can_take(loads, panel_count - left, limits)
    invariant if known[panel_count] is some(whole) {
      known[left] is some(rest) and loads.size + rest.inputs == whole.inputs
    }

    load = (try known[left]).last
    loads.push(load)
    left -= load.strings * load.length
  }

  loads
}

// Tries every load on top of the best for the rest. In a tie, longer strings win, to save cable.
fn next_best(known: [Best?], limits: Limits) -> Best? {
  claim is_best(result, known, limits)

  panel_count = known.size
  per_input = limits.equipment.inverter.strings_per_input
  var best: Best? = none
  for length in limits.shortest..=min(limits.longest, panel_count) {
    invariant is_reached(best, known, limits)

    for strings in 1..=min(per_input, panel_count / length) {
      invariant every load: Load {
        if is_allowed(load, limits)
            and (load.length < length or load.length == length and load.strings < strings) {
          not beats(load, best, known)
        }
      }

      rest = known[panel_count - strings * length] else continue
      if best is some(rival) and rival.inputs <= rest.inputs { continue }
      best = Best { inputs: rest.inputs + 1, last: Load { strings, length } }
    }
  }

  best
}

// `other` is a plan for the same job as `wiring`, and fits the inverter with the faces apart.
pub spec fn is_apart_for_job(other: Plan, wiring: Plan) -> Bool {
  other.roof == wiring.roof and other.limits == wiring.limits and plan.fits_apart(other)
}

// The fewest loads for one face of a plan's roof, with any allowed strings and not just the plan's.
pub fn loads_of_face(wiring: Plan, face: Int) -> List<Load> {
  spec inputs = wiring.limits.equipment.inverter.inputs
  claim every other: Plan {
    if is_apart_for_job(other, wiring) { result.size <= loads_below(other, face, inputs).size }
  }

  prove every other: Plan {
    if is_apart_for_job(other, wiring) {
      can_take(
        loads_below(other, face, inputs),
        wiring.roof.panels.count(panel => panel.face == face),
        wiring.limits,
      )
    }
  } by {
    loads_take_the_face(other, face)
  }

  fewest_loads(wiring.roof.panels_on(face).size, wiring.limits)
    else panic("the plan shows that the face can be wired")
}

pub fn fewest_inputs(wiring: Plan) -> Int {
  spec inputs = wiring.limits.equipment.inverter.inputs
  claim every other: Plan {
    if is_apart_for_job(other, wiring) { result <= inputs }
  }

  var total = 0
  for face in 0..wiring.roof.faces.size {
    invariant every other: Plan {
      if is_apart_for_job(other, wiring) { total <= load_count(other, face, inputs) }
    }

    total += loads_of_face(wiring, face).size
  }

  prove every other: Plan {
    if is_apart_for_job(other, wiring) {
      load_count(other, wiring.roof.faces.size, inputs) <= inputs
    }
  } by {
    loads_fit_the_inputs(other, wiring.roof.faces.size, inputs)
  }

  total
}

fn lengths_by_face(wiring: Plan) -> List<List<Int>> {
  var lengths = List.filled(wiring.roof.faces.size, List<Int>())
  for string in wiring.strings { lengths[wiring.face_of(string)].push(string.panels.size) }
  lengths
}

fn inputs_for(lengths: [Int], inverter: Inverter) -> Int {
  var demand = Demand(inverter.strings_per_input)
  for length in lengths { demand.add(length) }
  demand.inputs
}

// Whether the plan's own strings could be put on the inverter with no two faces on one input.
pub fn can_separate(wiring: Plan) -> Bool {
  inverter = wiring.limits.equipment.inverter
  lengths_by_face(wiring).sum(lengths => inputs_for(lengths, inverter)) <= inverter.inputs
}

// Returns lengths for each face that keep the faces apart, if the inverter has the inputs for it.
// Saving an input can take many more strings, which the search seldom undoes on a large face. So
// this changes no more of the plan's faces than it must, starting with those that gain the fewest.
pub fn fitting_lengths(wiring: Plan) -> List<List<Int>> {
  inverter = wiring.limits.equipment.inverter
  var chosen = lengths_by_face(wiring)
  var recuts = List.filled_by(chosen.size, face => {
    (face, loads_of_face(wiring, face).flat_map(load => List.filled(load.strings, load.length)))
  })

  recuts.sort_by(((face, lengths)) => lengths.size - chosen[face].size)
  var excess = chosen.sum(lengths => inputs_for(lengths, inverter)) - inverter.inputs
  for (face, lengths) in recuts {
    saved = inputs_for(chosen[face], inverter) - inputs_for(lengths, inverter)
    if excess > 0 and saved > 0 {
      chosen[face] = lengths
      excess -= saved
    }
  }

  chosen
}

// This is the one case in which the new plan may be worse than an old plan that fits.
pub fn only_old_must_mix(before: Plan, after: Plan) -> Bool {
  after.keeps_faces_apart() and before.fits_inverter() and not can_separate(before)
}
