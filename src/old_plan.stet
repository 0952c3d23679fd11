// Asks the old module for its limits and its plan, and checks both.
import ./job { Job }
import ./old_module { Lengths, OldModule }
import ./plan { Limits, PanelString, Plan }
import ./refusal { Refusal }
import ./rooms { Rooms }

pub fn make(work: Job) -> Plan {
  claim if succeeds {
    result.roof == work.roof and result.limits.equipment == work.equipment
  }

  claim if succeeds {
    OldModule.allowed_lengths returned Lengths {
      shortest: result.limits.shortest,
      longest: result.limits.longest,
    }
  }

  lengths = OldModule.allowed_lengths(work.equipment)
  Lengths { shortest, longest } = lengths
  if shortest > longest { fail Refusal.no_length(shortest, longest) }
  limits = Limits.checked(work.equipment, shortest, longest)
    else fail Refusal.unsafe_lengths(shortest, longest)

  strings = OldModule.wire(work.roof, lengths, work.equipment.inverter.strings_per_input) catch e {
    panel_count = work.roof.panels_on(e.face).size
    fail Refusal.unwirable_face(work.roof.faces[e.face].name, panel_count, shortest, longest)
  }

  wiring = Plan.checked(work.roof, limits, strings) catch violation {
    fail Refusal.bad_old_plan(violation)
  }

  // The old module knows nothing of currents, so its strings may only fit on other inputs.
  if work.equipment.inverter.max_amps is none { return wiring }
  moved = on_fewest_inputs(limits.rooms, strings) else return wiring
  Plan.checked(work.roof, limits, moved) catch _ { panic("moving the old strings broke a rule") }
}

// Moves strings onto the fewest inputs that hold them, whatever their faces, if any can.
fn on_fewest_inputs(rooms: Rooms, strings: [PanelString]) -> List<PanelString>? {
  indexes_by_length = List
    .filled_by(strings.size, index => index)
    .group_by(index => strings[index].panels.size)
    .values()
  shares = try rooms.share_out(indexes_by_length.map(indexes => Int(indexes.size)))

  var moved = copy strings
  for at, indexes in indexes_by_length {
    places = shares[at].flat_map(input => List.filled(min(rooms.room(input), indexes.size), input))
    for place, index in indexes { moved[index].input = places[place] }
  }

  moved
}
