// The current on an input, its strings' fuses, and how many strings those leave room for.
import ./equipment { Amps, Count, Equipment, MaxAmps }

// It has enough places to hold 125 percent of a figure with no rounding.
pub type ExactAmps = Decimal(4)

const fuse_sizes = [10, 12, 15, 20, 25, 30, 35, 40]

// The job's figures for current.
pub data Ratings { isc: Amps, max_fuse: Amps, max_amps: MaxAmps }

// Returns none for a job that doesn't give them.
pub fn Ratings.of(figures: Equipment) -> Ratings? {
  Ratings {
    isc: try figures.panel.isc,
    max_fuse: try figures.panel.max_fuse,
    max_amps: try figures.inverter.max_amps,
  }
}

// Inputs count from 0.
pub fn Ratings.limit(self, input: Size) -> Amps {
  match @max_amps {
    :for_all(limit) => limit
    :for_each(limits) => limits[input]
  }
}

// What these strings give together.
pub fn Ratings.current(self, strings: Int) -> ExactAmps {
  ExactAmps.units(@isc.units * 125 * strings)
}

// The most strings that together give no more than `limit`.
fn Ratings.strings_within(self, limit: Amps) -> Size { limit.units * 100 / @current(1).units }

// A string that fails takes the current of all the others on its input.
pub fn Ratings.most_unfused(self) -> Size { @strings_within(@max_fuse) + 1 }

// Returns none if no fuse suits the panel.
fn Ratings.fuse_size(self) -> Int? {
  claim if result is some(size) { is_right_fuse(@isc, @max_fuse, size) }
  claim every other: Int {
    if is_right_fuse(@isc, @max_fuse, other) { result is some(size) and size <= other }
  }

  size = try fuse_sizes.first_where(size => size * 10_000 * 100 >= @current(1).units * 125)
  if size * 100 > @max_fuse.units { return none }
  size
}

// The fuse for each string on an input that has room for this many, or none if they need none.
pub fn Ratings.fuse(self, strings: Int) -> Int? {
  claim (result is not none) == needs_fuse(@isc, @max_fuse, strings)
  claim if result is some(size) { is_smallest_fuse(@isc, @max_fuse, size) }

  if strings <= @most_unfused() { return none }
  @fuse_size() else panic("the input has room for these strings")
}

// The rules for currents, in hundredths of an amp. They share nothing with the code.
pub spec fn needs_fuse(isc: Amps, max_fuse: Amps, strings: Int) -> Bool {
  (strings - 1) * isc.units * 5 > max_fuse.units * 4
}

spec fn is_right_fuse(isc: Amps, max_fuse: Amps, size: Int) -> Bool {
  size is 10 | 12 | 15 | 20 | 25 | 30 | 35 | 40
    and size * 100 * 16 >= isc.units * 25
    and size * 100 <= max_fuse.units
}

pub spec fn is_smallest_fuse(isc: Amps, max_fuse: Amps, size: Int) -> Bool {
  is_right_fuse(isc, max_fuse, size)
    and every other in 0..size { not is_right_fuse(isc, max_fuse, other) }
}

pub spec fn limit_of(max_amps: MaxAmps, input: Int) -> Int {
  match max_amps {
    :for_all(limit) => limit.units
    :for_each(limits) => limits.get(input)?.units else 0
  }
}

pub spec fn may_take(figures: Equipment, input: Int, strings: Int) -> Bool {
  if input >= figures.inverter.inputs or strings > figures.inverter.strings_per_input {
    return false
  }

  isc = figures.panel.isc else return true
  max_fuse = figures.panel.max_fuse else return true
  max_amps = figures.inverter.max_amps else return true
  strings * isc.units * 5 <= limit_of(max_amps, input) * 4
    and (not needs_fuse(isc, max_fuse, strings)
      or any size in 10..=40 { is_right_fuse(isc, max_fuse, size) })
}

// The most strings that an input can take. One that the inverter doesn't have takes none.
pub fn room(figures: Equipment, input: Size) -> Size {
  claim every strings: Size {
    if strings > 0 { may_take(figures, input, strings) == (strings <= result) }
  }

  if input >= figures.inverter.inputs { return 0 }
  ratings = Ratings.of(figures) else return figures.inverter.strings_per_input

  most = min(figures.inverter.strings_per_input, ratings.strings_within(ratings.limit(input)))
  if ratings.fuse_size() is none { min(most, ratings.most_unfused()) } else { most }
}
