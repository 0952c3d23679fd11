// Strings as the search sees them.
import ./roof { PanelIndex }

// A string's panels in wiring order, before it has an input.
pub type Chain = List<PanelIndex>

// Cuts chains of these lengths off the end of a line of panels.
pub fn cut_up(take panels: List<PanelIndex>, lengths: [Int]) -> List<Chain> {
  var chains = List<Chain>()
  for length in lengths { chains.push(panels.split_off(panels.size - length)) }
  chains
}

pub fn lengths_of(chains: [Chain]) -> List<Int> { chains.map(chain => Int(chain.size)).sorted() }
