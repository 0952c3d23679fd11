// Asks the old module for its limits and its plan, and checks both.
import ./job { Job }
import ./old_module { Lengths, OldModule }
import ./plan { Limits, Plan }
import ./refusal { Refusal }

pub fn make(work: Job) -> Plan {
  claim if succeeds {
    result.roof == work.roof and result.limits.equipment == work.equipment
  }

  claim if succeeds {
    OldModule.allowed_lengths returned Lengths {
      shortest: result.limits.shortest,
      longest: result.limits.longest,
    }
  }

  lengths = OldModule.allowed_lengths(work.equipment)
  Lengths { shortest, longest } = lengths
  if shortest > longest { fail Refusal.no_length(shortest, longest) }
  limits = Limits.checked(work.equipment, shortest, longest)
    else fail Refusal.unsafe_lengths(shortest, longest)

  strings = OldModule.wire(work.roof, lengths, work.equipment.inverter.strings_per_input) catch e {
    panel_count = work.roof.panels_on(e.face).size
    fail Refusal.unwirable_face(work.roof.faces[e.face].name, panel_count, shortest, longest)
  }

  Plan.checked(work.roof, limits, strings) catch violation { fail Refusal.bad_old_plan(violation) }
}
