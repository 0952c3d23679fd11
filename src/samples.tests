// Roofs and equipment that the tests share.
import ./equipment { CellTemperatures, Count, Equipment, Inverter, PanelModel, Volts }
import ./job { Job }
import ./plan { Limits }

pub const shed_file: Str = embed "../examples/shed.json"

// Its front has panels 0 to 5, in rows of two with the right one shaded. Its back has 6 and 7.
pub fn shed() -> Job { Job.parse(shed_file) }

// The limits of some equipment that allows just these lengths.
pub fn limits(
  shortest: Int,
  longest: Int,
  inputs: Count = 99,
  strings_per_input: Count = 2,
) -> Limits {
  figures = Equipment {
    panel: PanelModel { voc: 50, vmp: 40, voc_coefficient: 0, vmp_coefficient: 0 },
    inverter: Inverter {
      min_volts: Volts.units(4000 * shortest),
      max_volts: Volts.units(5000 * longest),
      inputs,
      strings_per_input,
    },
    cell_temperatures: CellTemperatures { coldest: -10, hottest: 70 },
  }

  Limits.checked(figures, shortest, longest) else panic("the voltages were made to fit")
}
