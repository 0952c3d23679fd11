// Roofs and equipment that the tests share.
import ./equipment {
  Amps, CellTemperatures, Count, Equipment, Inverter, MaxAmps, PanelModel, Volts,
}
import ./job { Job }
import ./plan { Limits }
import ./roof { Face, Meters, Panel, Point, Roof, Shade }

pub const shed_file: Str = embed "../examples/shed.json"

// Its front has panels 0 to 5, in rows of two with the right one shaded. Its back has 6 and 7.
pub fn shed() -> Job { Job.parse(shed_file) }

// The limits of some equipment that allows just these lengths.
pub fn limits(
  shortest: Int,
  longest: Int,
  inputs: Count = 99,
  strings_per_input: Count = 2,
) -> Limits {
  figures = Equipment {
    panel: PanelModel { voc: 50, vmp: 40, voc_coefficient: -0.3, vmp_coefficient: -0.4 },
    inverter: Inverter {
      min_volts: Volts.units(4000 * shortest),
      max_volts: Volts.units(5000 * longest),
      inputs,
      strings_per_input,
    },
    cell_temperatures: CellTemperatures { coldest: 25, hottest: 25 },
  }

  Limits.checked(figures, shortest, longest) else panic("the voltages were made to fit")
}

pub fn rated(figures: Equipment, isc: Amps, max_fuse: Amps, max_amps: MaxAmps) -> Equipment {
  Equipment {
    ..figures,
    panel: PanelModel { ..figures.panel, isc, max_fuse },
    inverter: Inverter { ..figures.inverter, max_amps },
  }
}

// Each face is given as its panels' shades. The panels are a meter square, in rows of `columns`.
pub fn grid_roof(faces: [List<Shade>], columns: Int = 4) -> Roof {
  var layout = Roof { faces: [], panels: [] }
  for face, shades in faces {
    layout.faces.push(Face {
      name: "F{face}",
      panel_width: 1,
      panel_height: 1,
      junction_box: Point { x: 0, y: -1 },
    })

    for index, shade in shades {
      center = Point {
        x: Meters.units(index % columns * 1000),
        y: Meters.units(index / columns * 1000),
      }

      layout.panels.push(Panel { id: "P{layout.panels.size}", face, center, shade })
    }
  }

  layout
}
