// The rules of a wiring plan. Nothing is proved about the Python or the search that propose
// strings, so they're checked here, and the claims say that no Plan can skip the check.
import ./currents { Ratings }
import ./equipment { Celsius, Equipment, datasheet_volts }
import ./roof { Panel, PanelIndex, Roof }
import ./rooms { Rooms }

// The allowed numbers of panels in a string and of strings on each input, and the equipment that
// they're for.
pub type Limits {
  pub readonly equipment: Equipment,
  pub readonly shortest: Int,
  pub readonly longest: Int,
  pub readonly rooms: Rooms,
}
  claim 1 <= @shortest <= @longest
  claim rooms.are_for(@rooms, @equipment)
  claim is_safe_length(@equipment, @shortest) and is_safe_length(@equipment, @longest)

spec fn is_safe_length(figures: Equipment, length: Int) -> Bool {
  // ExactVolts has six more places than Volts.
  figures.cold_voc().units * length <= figures.inverter.max_volts.units * 1_000_000
    and figures.hot_vmp().units * length >= figures.inverter.min_volts.units * 1_000_000
}

// Returns none if the range is empty, or has a length that's outside the inverter's voltages.
pub fn Limits.checked(figures: Equipment, shortest: Int, longest: Int) -> Limits? {
  claim (result is not none)
    == (shortest <= longest
      and is_safe_length(figures, shortest)
      and is_safe_length(figures, longest))
  claim if result is some(limits) {
    limits.equipment == figures and limits.shortest == shortest and limits.longest == longest
  }

  highest = i128(figures.cold_voc().units) * longest
  lowest = i128(figures.hot_vmp().units) * shortest
  if shortest > longest
      or highest > figures.inverter.max_volts.units * 1_000_000
      or lowest < figures.inverter.min_volts.units * 1_000_000 {
    return none
  }

  Limits { equipment: figures, shortest, longest, rooms: Rooms.of(figures) }
}

pub fn Limits.allows(self, length: Int) -> Bool { @shortest <= length <= @longest }

// Panels in series, from the negative end to the positive. Inputs count from 0.
pub data PanelString { input: Size, panels: List<PanelIndex> }

pub type Plan {
  pub readonly roof: Roof,
  pub readonly limits: Limits,
  pub readonly strings: List<PanelString>,
}
  claim has_each_panel_once(@strings, @roof.panels.size)
  claim has_one_face_per_string(@strings, @roof.panels)
  claim has_allowed_lengths(@strings, @limits)
  claim has_even_inputs(@strings)

spec fn has_each_panel_once(strings: [PanelString], panel_count: Int) -> Bool {
  (every string in strings {
    every panel in string.panels { panel < panel_count }
  }) and every panel in 0..panel_count { times_wired(strings, panel) == 1 }
}

pub spec fn times_wired(strings: [PanelString], panel: Int) -> Int {
  strings.sum(string => string.panels.count(wired => wired == panel))
}

spec fn has_one_face_per_string(strings: [PanelString], panels: [Panel]) -> Bool {
  every string in strings {
    every a in string.panels {
      every b in string.panels { panels.get(a)?.face == panels.get(b)?.face }
    }
  }
}

spec fn has_allowed_lengths(strings: [PanelString], limits: Limits) -> Bool {
  every string in strings { limits.shortest <= string.panels.size <= limits.longest }
}

spec fn has_even_inputs(strings: [PanelString]) -> Bool {
  every a in strings {
    every b in strings {
      if a.input == b.input { a.panels.size == b.panels.size }
    }
  }
}

pub table Violation | message: LogLine {
  not_once          | "it doesn't have each of the roof's panels in exactly one string"
  mixed_faces       | "a string mixes roof faces"
  bad_length        | "a string is outside the allowed lengths"
  uneven_input      | "strings of different lengths share an input"
}

pub fn Plan.checked(layout: Roof, limits: Limits, strings: [PanelString]) -> Plan {
  claim succeeds
    == (has_each_panel_once(strings, layout.panels.size)
      and has_one_face_per_string(strings, layout.panels)
      and has_allowed_lengths(strings, limits)
      and has_even_inputs(strings))
  claim if succeeds {
    result.roof == layout and result.limits == limits and result.strings == strings
  }

  if not wires_each_once(strings, layout.panels.size) { fail Violation.not_once }
  if not strings.all(string => is_on_one_face(string, layout.panels)) { fail Violation.mixed_faces }
  if not strings.all(string => limits.allows(string.panels.size)) { fail Violation.bad_length }
  if strings.any(a => strings.any(b => a.input == b.input and a.panels.size != b.panels.size)) {
    fail Violation.uneven_input
  }

  Plan { roof: layout, limits, strings }
}

fn wires_each_once(strings: [PanelString], panel_count: Size) -> Bool {
  claim result == has_each_panel_once(strings, panel_count)

  var tally = List.filled(panel_count, 0)
  for done, string in strings {
    invariant every panel in 0..panel_count { tally[panel] == times_wired(strings[..done], panel) }

    for at, next in string.panels {
      invariant every panel in 0..panel_count {
        tally[panel]
          == times_wired(strings[..done], panel)
            + string.panels[..at].count(wired => wired == panel)
      }

      if next >= panel_count { return false }
      tally[next] += 1
    }
  }

  tally.all(times => times == 1)
}

fn is_on_one_face(string: PanelString, panels: [Panel]) -> Bool {
  string.panels.all(panel => panels[panel].face == panels[string.panels[0]].face)
}

// This isn't a rule of Plan, since an old plan that doesn't fit is still measured.
pub fn Plan.fits_inverter(self) -> Bool {
  claim result == every string in @strings { is_within_room(self, string.input) }

  @strings.all(
    string => @strings.count(other => other.input == string.input)
      <= currents.room(@limits.equipment, string.input)
  )
}

pub spec fn is_within_room(wiring: Plan, input: Size) -> Bool {
  currents.may_take(
    wiring.limits.equipment,
    input,
    wiring.strings.count(string => string.input == input),
  )
}

// The number of strings that need a fuse.
pub fn Plan.fuse_count(self) -> Int {
  claim result == fuses_needed(self)

  ratings = Ratings.of(@limits.equipment) else return 0
  @strings.count(
    string => @strings.count(other => other.input == string.input) > ratings.most_unfused()
  )
}

pub spec fn fuses_needed(wiring: Plan) -> Int {
  isc = wiring.limits.equipment.panel.isc else return 0
  max_fuse = wiring.limits.equipment.panel.max_fuse else return 0
  wiring.strings.count(string => {
    currents.needs_fuse(isc, max_fuse, wiring.strings.count(other => other.input == string.input))
  })
}

// The inputs that have strings from more than one face, in order.
pub fn Plan.mixed_inputs(self) -> List<Size> {
  claim every input: Size {
    result.count(listed => listed == input) == if is_mixed(self, input) { 1 } else { 0 }
  }

  claim result.is_sorted()

  var mixed = List<Size>()
  for a in @strings {
    if @strings.any(b => a.input == b.input and @face_index(a) != @face_index(b)) {
      mixed.push_unique(a.input)
    }
  }

  mixed.sorted()
}

spec fn is_mixed(wiring: Plan, input: Int) -> Bool {
  any a in wiring.strings {
    any b in wiring.strings {
      a.input == input and b.input == input and face_wired(wiring, a) != face_wired(wiring, b)
    }
  }
}

pub spec fn face_wired(wiring: Plan, string: PanelString) -> Size? {
  wiring.roof.panels.get(try string.panels.first())?.face
}

pub fn Plan.keeps_faces_apart(self) -> Bool {
  claim result == every a in @strings {
    every b in @strings {
      if a.input == b.input { face_wired(self, a) == face_wired(self, b) }
    }
  }

  @mixed_inputs().is_empty()
}

// Each string is on one of the inverter's inputs, which has room for it and has no other face.
pub spec fn fits_apart(wiring: Plan) -> Bool {
  every string in wiring.strings {
    is_within_room(wiring, string.input) and not is_mixed(wiring, string.input)
  }
}

// The indexes of an input's strings, in order.
pub fn Plan.strings_on(self, input: Int) -> List<Int> {
  claim result.size == @strings.count(string => string.input == input)
  claim every index, string in @strings { result.has(index) == (string.input == input) }

  var found = List<Int>()
  for index, string in @strings {
    if string.input == input { found.push(index) }
  }

  found
}

pub fn Plan.face_index(self, string: PanelString) -> Size { @roof.panels[string.panels[0]].face }

// No string can damage the inverter on the coldest day, or stall it on the hottest.
pub proof fn every_string_is_safe(wiring: Plan) {
  claim every string in wiring.strings {
    is_safe_length(wiring.limits.equipment, string.panels.size)
  }
}

// The harm, from the job's own figures: on no day does a string overload the inverter, or stall it,
// whether it's idle or working.
pub proof fn no_day_is_unsafe(wiring: Plan, index: Size, cell: Celsius) {
  spec figures = wiring.limits.equipment

  require index < wiring.strings.size
  require figures.cell_temperatures.coldest <= cell <= figures.cell_temperatures.hottest

  spec panel = figures.panel
  spec length = wiring.strings[index].panels.size
  spec lowest = figures.inverter.min_volts.units * 1_000_000
  spec highest = figures.inverter.max_volts.units * 1_000_000
  claim lowest <= length * datasheet_volts(panel.voc, panel.voc_coefficient, cell) <= highest
  claim lowest <= length * datasheet_volts(panel.vmp, panel.vmp_coefficient, cell) <= highest

  equipment.extremes_are_worst(figures, cell)
}

// The harm, from the job's own figures: in a plan that fits, no input carries more than its limit.
pub proof fn no_input_is_overloaded(wiring: Plan, input: Size) {
  spec figures = wiring.limits.equipment
  spec strings = wiring.strings.count(string => string.input == input)

  require every string in wiring.strings { is_within_room(wiring, string.input) }

  claim if (figures.panel.isc, figures.inverter.max_amps) is (some(isc), some(max_amps)) {
    strings * isc.units * 125 <= currents.limit_of(max_amps, input) * 100
  }
}
