// Makes the new plan, within the old one's limits.
import ./apart
import ./chains { Chain, cut_up }
import ./demand { Sharing }
import ./fuse_saving
import ./inputs
import ./measure { ShadeWeight, Totals }
import ./plan { Plan }
import ./problem { Problem }
import ./refusal { Refusal }
import ./regroup
import ./roof { Meters }
import ./sizing

// With no clock and no outside randomness, the same job and weight always get the same plan.
pub fn make(
  before: Plan,
  weight: ShadeWeight,
  steps_per_panel: Int = regroup.default_steps_per_panel,
) -> Plan uses nothing {
  claim if succeeds {
    result.roof == before.roof and result.limits == before.limits
  }

  claim if succeeds { result.fits_inverter() }
  claim if succeeds and before.fits_inverter() and not apart.only_old_must_mix(before, result) {
    cost(result, weight) <= cost(before, weight)
  }

  // A job whose faces can be kept apart is never refused, and gets a plan that keeps them apart.
  spec has_enough_inputs = apart.sufficient_inputs(before) <= before.limits.rooms.count
  claim if has_enough_inputs { succeeds }
  claim if succeeds { result.keeps_faces_apart() == has_enough_inputs }

  // The harm: faces never share, and no job is refused, while any plan at all keeps them apart.
  claim every other: Plan {
    if apart.is_apart_for_job(other, before) { succeeds and plan.fits_apart(result) }
  }

  // Saving fuses is the last step, so what it claims holds for the plan that's shown.
  claim if succeeds { fuse_saving.save_fuses returned result }
  claim before fuse_saving.save_fuses(given) { inputs.assign returned given.strings }

  can_keep_apart = apart.sufficient_inputs(before) <= before.limits.rooms.count
  (sharing, start) = if can_keep_apart {
    (Sharing.within_faces, chains_kept_apart(before))
  } else {
    (Sharing.across_faces, chains_that_share(before))
  }

  problem = Problem(before.roof, before.limits, sharing, weight)
  var chains = regroup.improved(problem, start, steps_per_panel)
  chains.sort_by(chain => chain.sorted())  // This numbers the strings in the job file's order.

  // A string costs the same in either direction, so its - end is the earlier in the job file.
  for edit chain in chains {
    if chain[0] > chain[chain.size - 1] { chain.reverse() }
  }

  strings = inputs.assign(before.roof, before.limits.rooms, chains)

  draft = Plan.checked(before.roof, before.limits, strings) catch _ {
    panic("the new plan breaks a rule")
  }

  after = fuse_saving.save_fuses(draft)
  if not after.fits_inverter() { panic("the new plan doesn't fit the inverter") }
  if after.keeps_faces_apart() != can_keep_apart {
    panic("the new plan doesn't keep the faces apart just when that's possible")
  }

  if before.fits_inverter()
      and not apart.only_old_must_mix(before, after)
      and cost(after, weight) > cost(before, weight) {
    panic("the new plan is worse than the old one")
  }

  after
}

fn cost(wiring: Plan, weight: ShadeWeight) -> Meters {
  Totals.of(wiring.roof, wiring.strings).cost(weight)
}

// The old strings, or if they can't be kept apart, others that can.
fn chains_kept_apart(before: Plan) -> List<Chain> {
  if apart.can_separate(before) { return before.strings.map(string => string.panels) }
  cut_snakes(before, apart.fitting_lengths(before))
}

// The old strings, or if they don't fit, others that fit when faces share them.
fn chains_that_share(before: Plan, budget: Int = sizing.default_budget) -> List<Chain> {
  if before.fits_inverter() { return before.strings.map(string => string.panels) }

  sizes = List.filled_by(before.roof.faces.size, face => Size(before.roof.panels_on(face).size))
  lengths = sizing.find(sizes, before.limits, budget) catch e {
    fail match e {
      :impossible => Refusal.no_fit(before.limits.equipment)
      :gave_up => Refusal.gave_up
    }
  }

  cut_snakes(before, lengths)
}

// Cuts the old plan's snake on each face into these lengths.
fn cut_snakes(before: Plan, lengths: [List<Int>]) -> List<Chain> {
  var snakes = List.filled(before.roof.faces.size, Chain())
  for string in before.strings { snakes[before.face_index(string)].extend(string.panels) }

  var chains = List<Chain>()
  for face, snake in take snakes { chains.append(cut_up(snake, lengths[face])) }
  chains
}
