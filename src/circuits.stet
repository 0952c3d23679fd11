// What's wired to each of the inverter's inputs, for the table of currents and the drawing.
import ./currents { ExactAmps, Ratings }
import ./equipment { Amps }
import ./plan { Plan }

pub data Circuit {
  input: Size,
  strings: List<Int>,  // their indexes, in order
  current: ExactAmps,
  limit: Amps,
  fuse: Int?,  // the amps of each string's, if they need one
}

spec fn is_as_wired(circuit: Circuit, wiring: Plan, ratings: Ratings) -> Bool {
  count = wiring.strings.count(string => string.input == circuit.input)
  Ratings { isc, max_fuse, max_amps } = ratings
  (every index, string in wiring.strings {
    circuit.strings.has(index) == (string.input == circuit.input)
  })
    and circuit.current.units * 4 == isc.units * 100 * 5 * count
    and circuit.limit.units == currents.limit_of(max_amps, circuit.input)
    and (circuit.fuse is not none) == currents.needs_fuse(isc, max_fuse, count)
    and if circuit.fuse is some(amps) {
      currents.is_smallest_fuse(isc, max_fuse, amps)
    } else {
      true
    }
}

// One for each input in use, in order. The plan has to fit the inverter.
pub fn of(wiring: Plan, ratings: Ratings) -> List<Circuit> {
  claim every circuit in result { is_as_wired(circuit, wiring, ratings) }
  claim every string in wiring.strings {
    any circuit in result { circuit.input == string.input }
  }

  // The harm: no input of a plan that fits is shown with more than its limit, or a fuse that's too
  // large.
  claim if wiring.fits_inverter() and Ratings.of(wiring.limits.equipment) == ratings {
    every circuit in result { circuit.current.units <= circuit.limit.units * 100 }
  }

  claim every circuit in result {
    if circuit.fuse is some(amps) { amps * 100 <= ratings.max_fuse.units }
  }

  var inputs = List<Size>()
  for string in wiring.strings { inputs.push_unique(string.input) }
  inputs.sort()
  prove every string in wiring.strings { inputs.has(string.input) }

  var in_use = List<Circuit>()
  for done, input in inputs {
    invariant in_use.size == done and every at in 0..done { in_use[at].input == inputs[at] }

    in_use.push(on_input(wiring, ratings, input))
  }

  in_use
}

fn on_input(wiring: Plan, ratings: Ratings, input: Size) -> Circuit {
  claim result.input == input and is_as_wired(result, wiring, ratings)

  strings = wiring.strings_on(input)
  Circuit {
    input,
    strings,
    current: ratings.current(strings.size),
    limit: ratings.limit(input),
    fuse: ratings.fuse(strings.size),
  }
}
