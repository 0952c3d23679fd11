// The figures from the datasheets and the site, and the voltages that follow from them.
import json { Json }

// These ranges keep every corrected voltage above zero, and reject a slip that takes a figure
// beyond any real equipment's. They can't catch one that lands on a figure that could be real.
pub type Volts = Decimal(2) where 0 < it <= 2000
pub type Celsius = Decimal(1) where -100 <= it <= 120

// Panels lose about 0.2 to 0.5 percent a degree. A figure that's too near zero, as a fraction is,
// would hide the rise on a cold day and allow strings that overload the inverter.
pub type PercentPerDegree = Decimal(3)
  where -1 <= it <= -0.15, "must be in percent per °C, from -1 to -0.15, such as -0.27"

pub type Count = Int where 1 <= it <= 1_000_000
pub type Amps = Decimal(2) where 0 < it <= 1000

// The inputs' short-circuit limits.
pub type MaxAmps = for_all(Amps) | for_each(AmpsByInput)
pub type AmpsByInput = List<Amps> where it.size <= 12

pub MaxAmps is Json { tag = :untagged }

// It has enough places to hold a corrected voltage with no rounding.
pub type ExactVolts = Decimal(8)

const rated_temperature: Celsius = 25

pub data PanelModel {
  voc: Volts,  // with the circuit open
  vmp: Volts,  // at maximum power
  voc_coefficient: PercentPerDegree,
  vmp_coefficient: PercentPerDegree,
  isc: Amps? = none,       // the short-circuit current
  max_fuse: Amps? = none,  // the largest series fuse
}
  where vmp < voc, "vmp must be below voc",
    is_plausible_fuse(isc, max_fuse), "max_fuse must be from 1 to 8 times isc"

// The range spans less than a factor of ten, so a misplaced point in either figure leaves it.
fn is_plausible_fuse(isc: Amps?, max_fuse: Amps?) -> Bool {
  (some(current), some(fuse)) = (isc, max_fuse) else return true
  current <= fuse <= current * 8
}

pub PanelModel is Json { null_is_none = false }

pub data Inverter {
  min_volts: Volts,
  max_volts: Volts,
  inputs: Count,
  strings_per_input: Count,
  max_amps: MaxAmps? = none,
}
  where min_volts <= max_volts, "min_volts is above max_volts",
    if max_amps is some(:for_each(limits)) { limits.size == inputs } else { true },
    "max_amps must be one figure, or a list with exactly one for each input"

pub Inverter is Json { null_is_none = false }

pub data CellTemperatures is Json { coldest: Celsius, hottest: Celsius }
  where coldest <= hottest, "coldest is above hottest"

pub data Equipment is Json {
  panel: PanelModel,
  inverter: Inverter,
  cell_temperatures: CellTemperatures,
}
  where panel.is_plausible_at(cell_temperatures.coldest)
      and panel.is_plausible_at(cell_temperatures.hottest),
    "vmp must stay below voc from the coldest to the hottest, so check their coefficients",
    (panel.isc is none) == (panel.max_fuse is none)
      and (panel.isc is none) == (inverter.max_amps is none),
    "isc, max_fuse and max_amps must be given all together, or not at all"

// The datasheet's rule, in hundred-millionths of a volt: for each degree above 25 °C, the voltage
// changes by the coefficient's percentage of the rated one. It shares nothing with `volts_at`.
pub spec fn datasheet_volts(rated: Volts, coefficient: PercentPerDegree, cell: Celsius) -> Int {
  at_25_degrees = rated.units * 1_000_000
  change_per_degree = at_25_degrees / 100 * coefficient.units / 1000
  at_25_degrees + change_per_degree / 10 * (cell.units - 250)
}

fn volts_at(rated: Volts, coefficient: PercentPerDegree, temperature: Celsius) -> ExactVolts {
  claim result > 0
  claim result.units == datasheet_volts(rated, coefficient, temperature)

  // A thousandth of a percent for a tenth of a degree is a millionth.
  millionths = 1_000_000 + coefficient.units * (temperature.units - rated_temperature.units)
  ExactVolts.units(rated.units * millionths)
}

// The old module only holds voc to the inverter's maximum, and vmp to its minimum. That's enough
// because a real panel's voltage drops when it works.
fn PanelModel.is_plausible_at(self, temperature: Celsius) -> Bool {
  volts_at(@vmp, @vmp_coefficient, temperature) < volts_at(@voc, @voc_coefficient, temperature)
}

// The most that one panel gives, which is with the circuit open on the coldest day.
pub fn Equipment.cold_voc(self) -> ExactVolts {
  claim result.units
    == datasheet_volts(@panel.voc, @panel.voc_coefficient, @cell_temperatures.coldest)

  volts_at(@panel.voc, @panel.voc_coefficient, @cell_temperatures.coldest)
}

// The least that one working panel gives, which is on the hottest day.
pub fn Equipment.hot_vmp(self) -> ExactVolts {
  claim result.units
    == datasheet_volts(@panel.vmp, @panel.vmp_coefficient, @cell_temperatures.hottest)

  volts_at(@panel.vmp, @panel.vmp_coefficient, @cell_temperatures.hottest)
}

// No day between the two extremes is worse than they are.
pub proof fn extremes_are_worst(equipment: Equipment, temperature: Celsius) {
  require equipment.cell_temperatures.coldest <= temperature <= equipment.cell_temperatures.hottest

  spec panel = equipment.panel
  claim datasheet_volts(panel.voc, panel.voc_coefficient, temperature) <= equipment.cold_voc().units
  claim datasheet_volts(panel.vmp, panel.vmp_coefficient, temperature) >= equipment.hot_vmp().units
  claim datasheet_volts(panel.vmp, panel.vmp_coefficient, temperature)
    < datasheet_volts(panel.voc, panel.voc_coefficient, temperature)

  // The gap between the two is a straight line, so it's narrowest at one of the extremes.
  spec slope =
    panel.voc.units * panel.voc_coefficient.units - panel.vmp.units * panel.vmp_coefficient.units
  prove slope * temperature.units >= slope * equipment.cell_temperatures.coldest.units
    or slope * temperature.units >= slope * equipment.cell_temperatures.hottest.units
}

// The harm: if equipment is accepted, it isn't also accepted with just one of its panel's currents
// ten times larger or smaller.
pub proof fn no_tenfold_slip_is_accepted(meant: Equipment, typed: Equipment) {
  claim if typed.panel.max_fuse == meant.panel.max_fuse {
    not differ_tenfold(typed.panel.isc, meant.panel.isc)
  }

  claim if typed.panel.isc == meant.panel.isc {
    not differ_tenfold(typed.panel.max_fuse, meant.panel.max_fuse)
  }
}

spec fn differ_tenfold(first: Amps?, second: Amps?) -> Bool {
  (first, second) is (some(a), some(b)) and (a.units >= b.units * 10 or b.units >= a.units * 10)
}

expect volts_at(50, -0.3, 25) == 50
expect volts_at(50, -0.3, -10) == 55.25
expect volts_at(40, -0.4, 70) == 32.8
expect volts_at(49.53, -0.271, -12.3) == 54.53664099
