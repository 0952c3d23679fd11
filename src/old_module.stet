// The way in to legacy/rowwire.py. old_module.py answers the port.
import ./equipment { Equipment }
import ./plan { PanelString }
import ./roof { Roof }

pub data Lengths { shortest: Int, longest: Int }
pub data UnwirableFace { face: Size }

pub port OldModule {
  allowed_lengths(figures: Equipment) readonly -> Lengths
  wire(layout: Roof, lengths: Lengths, strings_per_input: Int) readonly -> List<PanelString>
    fails UnwirableFace
}
