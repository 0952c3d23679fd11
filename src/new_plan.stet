// Makes the new plan, within the old one's limits.
import ./inputs
import ./measure { ShadeWeight, Totals }
import ./plan { Plan }
import ./refusal { Refusal }
import ./regroup { Chain }
import ./roof { Meters }
import ./sizing

// With no clock and no outside randomness, the same job and weight always get the same plan.
pub fn make(
  before: Plan,
  weight: ShadeWeight,
  steps_per_panel: Int = regroup.default_steps_per_panel,
) -> Plan uses nothing {
  claim if succeeds {
    result.roof == before.roof and result.limits == before.limits
  }

  claim if succeeds { result.fits_inverter() }
  claim if succeeds and before.fits_inverter() { cost(result, weight) <= cost(before, weight) }

  var chains = regroup.improved(
    before.roof,
    before.limits,
    :across_faces,
    weight,
    starting_chains(before),
    steps_per_panel,
  )
  chains.sort_by(chain => chain.sorted())  // This numbers the strings in the job file's order.

  // A string costs the same in either direction, so its - end is the earlier in the job file.
  for edit chain in chains {
    if chain[0] > chain[chain.size - 1] { chain.reverse() }
  }

  strings = inputs.assign(before.roof, before.limits.equipment.inverter, chains)

  after = Plan.checked(before.roof, before.limits, strings) catch _ {
    panic("the new plan breaks a rule")
  }

  if not after.fits_inverter() { panic("the new plan doesn't fit the inverter") }
  if before.fits_inverter() and cost(after, weight) > cost(before, weight) {
    panic("the new plan is worse than the old one")
  }

  after
}

fn cost(wiring: Plan, weight: ShadeWeight) -> Meters {
  Totals.of(wiring.roof, wiring.strings).cost(weight)
}

// The old strings, or if they need too many inputs, the same snake cut in other places.
fn starting_chains(before: Plan, budget: Int = sizing.default_budget) -> List<Chain> {
  if before.fits_inverter() { return before.strings.map(string => string.panels) }

  var snakes = List.filled(before.roof.faces.size, Chain())
  for string in before.strings {
    snakes[before.roof.panels[string.panels[0]].face].extend(string.panels)
  }

  inverter = before.limits.equipment.inverter
  lengths = sizing.find(snakes.map(snake => Size(snake.size)), before.limits, budget) catch e {
    fail match e {
      :impossible => Refusal.too_few_inputs(inverter.inputs, inverter.strings_per_input)
      :gave_up => Refusal.gave_up
    }
  }

  var chains = List<Chain>()
  for face, edit snake in snakes {
    for length in lengths[face] { chains.push(snake.split_off(snake.size - length)) }
  }

  chains
}
