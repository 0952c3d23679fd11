// What's wired to each of the inverter's inputs, for the table of currents and the drawing.
import ./currents { ExactAmps, Ratings }
import ./equipment { Amps }
import ./plan { Plan }

pub data Circuit {
  input: Size,
  strings: List<Int>,  // their indexes, in order
  current: ExactAmps,
  limit: Amps,
  fuse: Int?,  // the amps of each string's, if they need one
}

// One for each input in use, in order. The plan has to fit the inverter.
pub fn of(wiring: Plan, ratings: Ratings) -> List<Circuit> {
  var inputs = List<Size>()
  for string in wiring.strings { inputs.push_unique(string.input) }
  inputs.sorted().map(input => on_input(wiring, ratings, input))
}

fn on_input(wiring: Plan, ratings: Ratings, input: Size) -> Circuit {
  strings = wiring.strings_on(input)
  Circuit {
    input,
    strings,
    current: ratings.current(strings.size),
    limit: ratings.limit(input),
    fuse: ratings.fuse(strings.size),
  }
}
