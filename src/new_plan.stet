// Makes the new plan, within the old one's limits.
//
// The search starts from strings that fit the inverter, and every change that it keeps fits too.
// Their lengths come from these modules, in this order:
// 1. apart says whether the faces can be kept apart. If they can, but not with the old strings, it
//    gives lengths to start from. Its part allotment decides which face gets which inputs.
// 2. sizing gives them instead, if the faces have to share and the old strings don't fit.
// 3. cuts lists each face's other lengths for regroup's survey, if inputs are scarce. The first two
//    only look for lengths that fit, and this picks those that cost the least.
// 4. annealing then changes a few lengths at a time.
import ./apart
import ./chains { Chain, cut_up }
import ./demand { Sharing }
import ./fuse_saving
import ./inputs
import ./measure { ShadeWeight, Totals }
import ./plan { Plan }
import ./problem { Problem }
import ./refusal { Refusal }
import ./regroup
import ./roof { Meters }
import ./sizing

// With no clock and no outside randomness, the same job and weight always get the same plan.
pub fn make(
  before: Plan,
  weight: ShadeWeight,
  steps_per_panel: Int = regroup.default_steps_per_panel,
) -> Plan uses nothing {
  claim if succeeds {
    result.roof == before.roof and result.limits == before.limits
  }

  claim if succeeds { result.fits_inverter() }
  claim if succeeds and before.fits_inverter() and not apart.only_old_must_mix(before, result) {
    cost(result, weight) <= cost(before, weight)
  }

  // A job whose faces can be kept apart is never refused, and gets a plan that keeps them apart.
  spec has_enough_inputs = apart.sufficient_inputs(before) <= before.limits.rooms.count
  claim if has_enough_inputs { succeeds }
  claim if succeeds { result.keeps_faces_apart() == has_enough_inputs }

  // The harm: faces never share, and no job is refused, while any plan at all keeps them apart.
  claim every other: Plan {
    if apart.is_apart_for_job(other, before) { succeeds and plan.fits_apart(result) }
  }

  // Saving fuses is the last step, so what it claims holds for the plan that's shown.
  claim if succeeds { fuse_saving.save_fuses returned result }
  claim before fuse_saving.save_fuses(given) { inputs.assign returned given.strings }

  sharing = least_sharing(before)
  start = match sharing {
    :within_faces => chains_kept_apart(before)
    :across_faces => chains_that_share(before)
  }

  problem = Problem(before.roof, before.limits, sharing, weight)
  chains = in_sheet_order(regroup.improved(problem, start, steps_per_panel))
  after = fuse_saving.save_fuses(put_on_inputs(before, chains))
  check_result(before, after, sharing, weight)
  after
}

fn least_sharing(before: Plan) -> Sharing {
  can_keep_apart = apart.sufficient_inputs(before) <= before.limits.rooms.count
  if can_keep_apart { :within_faces } else { :across_faces }
}

// The old strings, or if they can't be kept apart, others that can.
fn chains_kept_apart(before: Plan) -> List<Chain> {
  if apart.can_separate(before) { return before.strings.map(string => string.panels) }
  cut_snakes(before, apart.fitting_lengths(before))
}

// The old strings, or if they don't fit, others that fit when faces share them.
fn chains_that_share(before: Plan, budget: Int = sizing.default_budget) -> List<Chain> {
  if before.fits_inverter() { return before.strings.map(string => string.panels) }

  sizes = List.filled_by(before.roof.faces.size, face => Size(before.roof.panels_on(face).size))
  lengths = sizing.find(sizes, before.limits, budget) catch e {
    fail match e {
      :impossible => Refusal.no_fit(before.limits.equipment)
      :gave_up => Refusal.gave_up
    }
  }

  cut_snakes(before, lengths)
}

// Cuts the old plan's snake on each face into these lengths.
fn cut_snakes(before: Plan, lengths: [List<Int>]) -> List<Chain> {
  var snakes = List.filled(before.roof.faces.size, Chain())
  for string in before.strings { snakes[before.face_index(string)].extend(string.panels) }

  var chains = List<Chain>()
  for face, snake in take snakes { chains.append(cut_up(snake, lengths[face])) }
  chains
}

// Strings are numbered in the job file's order. One costs the same in either direction, so its -
// end is the earlier in the job file.
fn in_sheet_order(take chains: List<Chain>) -> List<Chain> {
  chains.sort_by(chain => chain.sorted())
  for edit chain in chains {
    if chain[0] > chain[chain.size - 1] { chain.reverse() }
  }

  chains
}

fn put_on_inputs(before: Plan, chains: [Chain]) -> Plan {
  strings = inputs.assign(before.roof, before.limits.rooms, chains)
  Plan.checked(before.roof, before.limits, strings) catch _ { panic("the new plan breaks a rule") }
}

// The search isn't proved, so these checks are what `make`'s claims about its result rest on.
fn check_result(before: Plan, after: Plan, sharing: Sharing, weight: ShadeWeight) {
  if not after.fits_inverter() { panic("the new plan doesn't fit the inverter") }
  if after.keeps_faces_apart() != (sharing is :within_faces) {
    panic("the new plan doesn't keep the faces apart just when that's possible")
  }

  if before.fits_inverter()
      and not apart.only_old_must_mix(before, after)
      and cost(after, weight) > cost(before, weight) {
    panic("the new plan is worse than the old one")
  }
}

fn cost(wiring: Plan, weight: ShadeWeight) -> Meters {
  Totals.of(wiring.roof, wiring.strings).cost(weight)
}
