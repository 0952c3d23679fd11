// Regroups panels by shade and distance, with a kind of simulated annealing. Each step changes a
// few strings on one face, and keeps the change if it costs less than a falling allowance.
//
// With no input to spare, other string lengths can be out of reach of those steps, since many
// strings would have to change at once. So each face's other lengths are surveyed first.
import parallel
import random { Rng }
import ./cuts { Cut, Offer }
import ./demand { Demand, Sharing }
import ./measure { ShadeWeight, Totals }
import ./plan { Limits }
import ./roof { Meters, Panel, PanelIndex, Roof }
import ./route

// The attempts have fixed seeds and lengths, so a job gets the same plan on any machine.
const attempts = 4
pub const default_steps_per_panel = 500

// A step's work grows with the square of a string's length, so longer strings than this, which real
// equipment hardly allows, get fewer steps.
const usual_longest = 24

// The panels that each one may trade with: the nearest, and the closest in shade.
const near_partners = 8
const shade_partners = 4

// A string's panels in wiring order, before it has an input.
pub type Chain = List<PanelIndex>

// Returns chains that cost no more than `start`, which has to keep the rules, and fit the inverter
// with no more than this sharing.
pub fn improved(
  layout: Roof,
  limits: Limits,
  sharing: Sharing,
  weight: ShadeWeight,
  start: [Chain],
  steps_per_panel: Int = default_steps_per_panel,
) -> List<Chain> {
  longest = start.map(chain => chain.size).max() else return []
  tidied = start.map(chain => route.shortened(layout, chain))
  partners = parallel.filled_by(layout.panels.size, panel => partners_of(layout, panel))
  steps =
    layout.panels.size * steps_per_panel * usual_longest.pow(2) / max(longest, usual_longest).pow(2)
  surveyed = with_best_lengths(layout, limits, sharing, weight, tidied, partners, steps) else tidied

  annealed = parallel.filled_by(attempts, seed => {
    // The survey's costs are rough, so one attempt doesn't rely on it.
    var annealer =
      Annealer(layout, limits, sharing, weight, if seed == 0 { tidied } else { surveyed }, seed)
    annealer.run(partners, steps)
    annealer.chains
  })

  candidates = [tidied, surveyed] + annealed
  candidates.min_by(chains => cost(layout, chains, weight)) else panic("the start is a candidate")
}

// Anneals each face briefly with each of its cuts, and returns the cheapest results that fit the
// inverter together, if any were found.
fn with_best_lengths(
  layout: Roof,
  limits: Limits,
  sharing: Sharing,
  weight: ShadeWeight,
  start: [Chain],
  partners: [List<PanelIndex>],
  roof_steps: Int,
) -> List<Chain>? {
  // With an input for every string that there could be, nothing holds the lengths back.
  if layout.panels.size / limits.shortest <= limits.rooms.usable() { return none }

  var faces = List<List<List<Chain>>>()
  for _, chains in start.group_by(chain => layout.panels[chain[0]].face) {
    panels = chains.flat_map(chain => chain)
    ways = cuts.of_face(panels.size, limits)
    if ways.size < 2 {
      faces.push([chains])
      continue
    }

    // The whole survey takes at most one attempt's steps, and no one core gets most of them.
    steps = roof_steps * panels.size / layout.panels.size / max(ways.size, attempts)
    tried = parallel.map(ways, cut => {
      pieces = cut_up(panels, cut).map(chain => route.shortened(layout, chain))
      var annealer = Annealer(layout, limits, sharing, weight, pieces, 0)
      annealer.keeps_lengths = true
      annealer.run(partners, steps)
      annealer.chains
    })

    faces.push([chains] + tried)
  }

  offers = faces.map(ways => ways.map(chains => Offer {
    cut: lengths_of(chains),
    cost: cost(layout, chains, weight),
  }))

  var chosen = List<Chain>()
  for face, choice in try cuts.cheapest(offers, limits, sharing) {
    chosen.extend(faces[face][choice])
  }

  chosen
}

fn cut_up(take panels: List<PanelIndex>, lengths: [Int]) -> List<Chain> {
  var chains = List<Chain>()
  for length in lengths { chains.push(panels.split_off(panels.size - length)) }
  chains
}

fn lengths_of(chains: [Chain]) -> Cut { chains.map(chain => Int(chain.size)).sorted() }

fn cost(layout: Roof, chains: [Chain], weight: ShadeWeight) -> Meters {
  chains.sum(chain => Totals.of_string(layout, chain).cost(weight))
}

fn partners_of(layout: Roof, index: PanelIndex) -> List<PanelIndex> {
  panel = layout.panels[index]
  var others = layout.panels_on(panel.face)
  others.sort_by_int(other => measure.distance(panel.center, layout.panels[other].center).units)

  // A panel is its own nearest partner, which lets its string be split.
  near_count = min(near_partners + 1, others.size)
  others[near_count..].sort_by_int(other => (layout.panels[other].shade - panel.shade).abs())

  // Returning a copy frees the room for the whole face, which truncating would keep.
  copy others.first_items(near_count + shade_partners)
}

type Annealer {
  layout: read Roof,
  limits: Limits,
  sharing: Sharing,
  weight: ShadeWeight,
  rng: Rng,
  chains: List<Chain>,
  owners: List<Int>,      // the index of each panel's chain
  demands: List<Demand>,  // one for each face, or if they share, the first for them all
  inputs: Int,            // that the demands add up to
  keeps_lengths: Bool = false,
}

// Replaces the chains at some indexes with others that have the same panels between them.
data Change { removed: List<Int>, added: List<Chain> }

fn Annealer.new(
  layout: Roof,
  limits: Limits,
  sharing: Sharing,
  weight: ShadeWeight,
  start: [Chain],
  seed: Int,
) -> Annealer {
  var annealer = Annealer {
    layout,
    limits,
    sharing,
    weight,
    rng: random.new(seed),
    chains: [],
    owners: List.filled(layout.panels.size, 0),
    demands: List.filled(layout.faces.size, Demand(limits.rooms)),
    inputs: 0,
  }

  for chain in start { annealer.add(chain) }
  annealer
}

fn Annealer.demand_index(self, chain: Chain) -> Int {
  match @sharing {
    :within_faces => @layout.panels[chain[0]].face
    :across_faces => 0
  }
}

fn Annealer.change_demand(edit self, chain: Chain, difference: Int) {
  edit demand = @demands[@demand_index(chain)]
  @inputs -= demand.inputs
  demand.change(chain.size, difference)
  @inputs += demand.inputs
}

fn Annealer.add(edit self, take chain: Chain) {
  for panel in chain { @owners[panel] = @chains.size }
  @change_demand(chain, 1)
  @chains.push(chain)
}

// The last chain takes the removed one's index.
fn Annealer.remove(edit self, index: Int) {
  removed = @chains.swap_remove(index)
  @change_demand(removed, -1)
  for panel in @chains.get(index) else return { @owners[panel] = index }
}

fn Annealer.run(edit self, partners: [List<PanelIndex>], steps: Int) {
  panels = @chains.flat_map(chain => chain).sorted()
  for steps_left in reverse 0..steps {
    panel = panels[@rng.below(panels.size)]
    change = @propose(panel, partners[panel]) else continue

    // At first, a change may cost a short detour and a few panels' worth of light shade.
    face = @layout.face_of(panel)
    most = (face.panel_width + face.panel_height) * 2 + @weight * 50
    heat = F64(steps_left) / F64(steps)
    @consider(change, F64(most.units) * heat * heat * @rng.float())
  }
}

fn Annealer.consider(edit self, take change: Change, allowed_millimeters: F64) {
  if not @is_allowed(change) { return }
  before = change.removed.sum(index => cost(@layout, @chains[index..index + 1], @weight))

  // Routing is the slow part, and most changes cost too much however they're routed.
  at_best = change.added.sum(chain => @best_possible_cost(chain))
  if F64((at_best - before).units) > allowed_millimeters { return }

  added = change.added.map(chain => route.shortened(@layout, chain))
  if F64((cost(@layout, added, @weight) - before).units) > allowed_millimeters { return }
  if not @suits_each_room(change) { return }

  for index in reverse change.removed.sorted() { @remove(index) }
  for chain in take added { @add(chain) }
}

fn Annealer.best_possible_cost(self, chain: Chain) -> Meters {
  cable = measure.least_cable(@layout, chain)
  Totals { cable, shade_penalty: measure.shade_penalty(@layout, chain) }.cost(@weight)
}

// Both sides have the same panels, so if each added length matches, no removed one is left over.
fn Annealer.has_same_lengths(self, change: Change) -> Bool {
  change.added.all(chain => {
    change.added.count(other => other.size == chain.size)
      == change.removed.count(index => @chains[index].size == chain.size)
  })
}

fn Annealer.demand_after(self, change: Change) -> Demand {
  var demand = copy @demands[@demand_index(change.added[0])]
  for index in change.removed { demand.remove(@chains[index].size) }
  for chain in change.added { demand.add(chain.size) }
  demand
}

fn Annealer.inputs_after(self, change: Change) -> Int {
  @inputs + @demand_after(change).inputs - @demands[@demand_index(change.added[0])].inputs
}

fn Annealer.pool_sizes_after(self, change: Change) -> List<Int> {
  var pool_sizes = @demand_after(change).pool_sizes()
  for index, demand in @demands {
    if index != @demand_index(change.added[0]) { pool_sizes.extend(demand.pool_sizes()) }
  }

  pool_sizes
}

fn Annealer.is_allowed(self, change: Change) -> Bool {
  if @has_same_lengths(change) { return true }
  not @keeps_lengths
    and change.added.all(chain => @limits.allows(chain.size))
    and @inputs_after(change) <= @limits.rooms.usable()
}

// This can be much slower than counting the inputs, so it's asked last.
fn Annealer.suits_each_room(self, change: Change) -> Bool {
  @has_same_lengths(change)
    or @limits.rooms.can_hold_counted(@inputs_after(change), () => @pool_sizes_after(change))
}

fn Annealer.propose(edit self, panel: PanelIndex, partners: [PanelIndex]) -> Change? {
  partner = partners[@rng.below(partners.size)]
  (from, to) = (@owners[panel], @owners[partner])
  if from == to or @rng.chance(0.4) {
    var involved: List<Int> = [from]
    involved.push_unique(to)
    if @rng.chance(0.5) {
      involved.push_unique(@owners[partners[@rng.below(partners.size)]])
    }

    return @recut(involved, panel)
  }

  // The panel joins its partner's chain, and the partner may go the other way.
  var source = @chains[from], target = @chains[to]
  leaving = source.find(panel) else panic("a panel is in its owner")
  joining = target.find(partner) else panic("a panel is in its owner")
  if @rng.chance(0.6) {
    swap(edit source[leaving], edit target[joining])
  } else {
    target.insert(joining, source.remove(leaving))
  }

  Change { removed: [from, to], added: [source, target] }
}

type Ordering = as_wired | across | down | nearest | by_shade | shadier_apart

fn Ordering.key(self, panel: Panel, pivot: Panel) -> (Int, Meters) {
  distance = measure.distance(panel.center, pivot.center)
  match self {
    :as_wired => (0, 0)
    :across => (panel.center.x.units, distance)
    :down => (panel.center.y.units, distance)
    :nearest => (0, distance)
    :by_shade => (panel.shade, distance)
    :shadier_apart => (if panel.shade > pivot.shade { 1 } else { 0 }, distance)
  }
}

// Lines up the panels of some chains and cuts them again. A string's penalty only drops when all of
// its shaded panels leave, which trading one at a time would seldom achieve.
fn Annealer.recut(edit self, take removed: List<Int>, pivot: PanelIndex) -> Change? {
  var panels = removed.flat_map(index => @chains[index])
  var lengths = if @rng.chance(0.3) {
    removed.map(index => @chains[index].size)
  } else {
    try @draw_lengths(panels.size, removed.size + @rng.between(-1, 1))
  }

  @rng.shuffle(edit lengths)
  ordering = Ordering.all[@rng.below(Ordering.all.size)]
  panels.sort_by(panel => ordering.key(@layout.panels[panel], @layout.panels[pivot]))
  Change { removed, added: cut_up(panels, lengths) }
}

// Draws `count` allowed lengths that add up to `total`, if there are any.
fn Annealer.draw_lengths(edit self, total: Int, count: Int) -> List<Int>? {
  (shortest, longest) = (@limits.shortest, @limits.longest)
  if not (count * shortest <= total <= count * longest) { return none }

  var lengths = List<Int>(), left = total
  for later in reverse 0..count {
    length =
      @rng.between(max(shortest, left - later * longest), min(longest, left - later * shortest))
    lengths.push(length)
    left -= length
  }

  lengths
}
