// Writes small job files.
import ../samples { with_currents }

pub type Hundredths = Decimal(2)
pub type Tenths = Decimal(1)

// By default a string counts as 17.375 A, and two on an input need no fuse.
pub data Currents { isc: Hundredths = 13.9, max_fuse: Hundredths = 25, max_amps: Text }

// A panel gives 55.25 V at -10 °C with its circuit open, and 32.8 V at work in the heat.
pub data JobFile {
  faces: List<Text>,
  volts: (Hundredths, Hundredths),
  inputs: Int,
  per_input: Int,
  currents: Currents? = none,
  coldest: Tenths = -10,
}

pub fn JobFile.contents(self) -> Text {
  unrated = """
    \{"title": "Test", "faces": [{@faces.join(", ")}], "equipment": \{
    "panel": \{"voc": 50, "vmp": 40, "voc_coefficient": -0.3, "vmp_coefficient": -0.4},
    "inverter": \{"min_volts": {@volts.0}, "max_volts": {@volts.1}, "inputs": {@inputs}, "strings_per_input": {@per_input}},
    "cell_temperatures": \{"coldest": {@coldest}, "hottest": 70}}}
    """

  currents = @currents else return unrated
  with_currents("{currents.isc}", "{currents.max_fuse}", currents.max_amps, unrated)
}

// Panels are 1 m by 2 m, in rows of `columns`. Their ids begin with the face's initial.
pub fn face(name: Str, shades: [Int], columns: Int = 5) -> Text {
  panels = List.filled_by(shades.size, at => """
    \{"id": "{name.first_bytes(1)}{at + 1}", "x": {at % columns}.5, "y": {at / columns * 2 + 1}, "shade": {shades[at]}}
    """)

  """
    \{"name": "{name}", "panel_width": 1, "panel_height": 2, "junction_box": \{"x": 0, "y": -0.5},
    "panels": [{panels.join(", ")}]}
    """
}
