// What stays the same throughout one search for better chains.
import parallel
import ./chains { Chain }
import ./demand { Sharing }
import ./measure { ShadeWeight, Totals }
import ./plan { Limits }
import ./roof { Meters, PanelIndex, Roof }

// The panels that each one may trade with: the nearest, and the closest in shade.
const near_partners = 8
const shade_partners = 4

pub data Problem {
  layout: read Roof,
  limits: Limits,
  sharing: Sharing,
  weight: ShadeWeight,
  partners: List<List<PanelIndex>>,  // for each panel
}

pub fn Problem.new(layout: Roof, limits: Limits, sharing: Sharing, weight: ShadeWeight) -> Problem {
  partners = parallel.filled_by(layout.panels.size, panel => partners_of(layout, panel))
  Problem { layout, limits, sharing, weight, partners }
}

pub fn Problem.cost(self, chains: [Chain]) -> Meters {
  chains.sum(chain => Totals.of_string(@layout, chain).cost(@weight))
}

fn partners_of(layout: Roof, index: PanelIndex) -> List<PanelIndex> {
  panel = layout.panels[index]
  var others = layout.panels_on(panel.face)
  others.sort_by_int(other => measure.distance(panel.center, layout.panels[other].center).units)

  // A panel is its own nearest partner, which lets its string be split.
  near_count = min(near_partners + 1, others.size)
  others[near_count..].sort_by_int(other => (layout.panels[other].shade - panel.shade).abs())

  // Returning a copy frees the room for the whole face, which truncating would keep.
  copy others.first_items(near_count + shade_partners)
}
