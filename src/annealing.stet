// Improves chains by a kind of simulated annealing. Each step changes a few chains on one face, and
// keeps the change if it costs less than a falling allowance.
import random { Rng }
import ./chains { Chain, cut_up }
import ./demand { Demand }
import ./measure { Totals }
import ./problem { Problem }
import ./roof { Meters, Panel, PanelIndex }
import ./route

// The odds of each kind of step. Each kind reaches plans that the others seldom do, so none is
// rare. No rule depends on the exact figures, but changing one changes the plans that jobs get.

// Two chains are cut again, which can move a whole patch of shade. Otherwise one panel moves.
const recut_chance = 0.4

// A recut takes in a third chain, since two may have too few panels for any other lengths.
const third_chain_chance = 0.5

// A recut keeps its lengths, so that it fits even with no input to spare.
const same_lengths_chance = 0.3

// A panel that moves is swapped for its partner, which also keeps the lengths.
const swap_chance = 0.6

// Whether steps may change the chains' lengths.
pub type LengthRule = fixed | free

// `start` has to keep the rules and fit the inverter. So does the result, though it may cost more.
pub fn run(
  problem: Problem,
  start: [Chain],
  lengths: LengthRule,
  steps: Int,
  seed: Int,
) -> List<Chain> {
  var annealer = Annealer {
    problem,
    lengths,
    rng: random.new(seed),
    owners: List.filled(problem.layout.panels.size, 0),
    demands: List.filled(problem.layout.faces.size, Demand(problem.limits.rooms)),
  }

  for chain in start { annealer.add(chain) }
  annealer.cool(steps)
  annealer.chains
}

type Annealer {
  problem: read Problem,
  lengths: LengthRule,
  rng: Rng,
  chains: List<Chain> = [],
  owners: List<Int>,      // the index of each panel's chain
  demands: List<Demand>,  // one for each face, or if they share, the first for them all
  inputs: Int = 0,        // that the demands add up to
}

// Replaces the chains at some indexes with others that have the same panels between them.
data Change { removed: List<Int>, added: List<Chain> }

fn Annealer.demand_index(self, chain: Chain) -> Int {
  match @problem.sharing {
    :within_faces => @problem.layout.panels[chain[0]].face
    :across_faces => 0
  }
}

fn Annealer.change_demand(edit self, chain: Chain, difference: Int) {
  edit demand = @demands[@demand_index(chain)]
  @inputs -= demand.inputs
  demand.change(chain.size, difference)
  @inputs += demand.inputs
}

fn Annealer.add(edit self, take chain: Chain) {
  for panel in chain { @owners[panel] = @chains.size }
  @change_demand(chain, 1)
  @chains.push(chain)
}

// The last chain takes the removed one's index.
fn Annealer.remove(edit self, index: Int) {
  removed = @chains.swap_remove(index)
  @change_demand(removed, -1)
  for panel in @chains.get(index) else return { @owners[panel] = index }
}

fn Annealer.cool(edit self, steps: Int) {
  panels = @chains.flat_map(chain => chain).sorted()
  for steps_left in reverse 0..steps {
    panel = panels[@rng.below(panels.size)]
    change = @propose(panel) else continue

    // At first, a change may cost a short detour and a few panels' worth of light shade.
    face = @problem.layout.face_of(panel)
    most = (face.panel_width + face.panel_height) * 2 + @problem.weight * 50
    heat = F64(steps_left) / F64(steps)
    @consider(change, F64(most.units) * heat * heat * @rng.float())
  }
}

fn Annealer.consider(edit self, take change: Change, allowed_millimeters: F64) {
  if not @is_allowed(change) { return }
  before = change.removed.sum(index => @problem.cost(@chains[index..index + 1]))

  // Routing is the slow part, and most changes cost too much however they're routed.
  at_best = change.added.sum(chain => @best_possible_cost(chain))
  if F64((at_best - before).units) > allowed_millimeters { return }

  added = change.added.map(chain => route.shortened(@problem.layout, chain))
  if F64((@problem.cost(added) - before).units) > allowed_millimeters { return }
  if not @suits_each_room(change) { return }

  for index in reverse change.removed.sorted() { @remove(index) }
  for chain in take added { @add(chain) }
}

fn Annealer.best_possible_cost(self, chain: Chain) -> Meters {
  cable = measure.least_cable(@problem.layout, chain)
  Totals { cable, shade_penalty: measure.shade_penalty(@problem.layout, chain) }.cost(
    @problem.weight
  )
}

// Both sides have the same panels, so if each added length matches, no removed one is left over.
fn Annealer.has_same_lengths(self, change: Change) -> Bool {
  change.added.all(chain => {
    change.added.count(other => other.size == chain.size)
      == change.removed.count(index => @chains[index].size == chain.size)
  })
}

fn Annealer.demand_after(self, change: Change) -> Demand {
  var demand = copy @demands[@demand_index(change.added[0])]
  for index in change.removed { demand.remove(@chains[index].size) }
  for chain in change.added { demand.add(chain.size) }
  demand
}

fn Annealer.inputs_after(self, change: Change) -> Int {
  @inputs + @demand_after(change).inputs - @demands[@demand_index(change.added[0])].inputs
}

fn Annealer.pool_sizes_after(self, change: Change) -> List<Int> {
  var pool_sizes = @demand_after(change).pool_sizes()
  for index, demand in @demands {
    if index != @demand_index(change.added[0]) { pool_sizes.extend(demand.pool_sizes()) }
  }

  pool_sizes
}

fn Annealer.is_allowed(self, change: Change) -> Bool {
  if @has_same_lengths(change) { return true }
  @lengths is :free
    and change.added.all(chain => @problem.limits.allows(chain.size))
    and @inputs_after(change) <= @problem.limits.rooms.usable()
}

// This can be much slower than counting the inputs, so it's asked last.
fn Annealer.suits_each_room(self, change: Change) -> Bool {
  @has_same_lengths(change)
    or @problem.limits.rooms.can_hold_counted(
      @inputs_after(change),
      () => @pool_sizes_after(change),
    )
}

fn Annealer.draw_partner(edit self, panel: PanelIndex) -> PanelIndex {
  at = @rng.below(@problem.partners[panel].size)
  @problem.partners[panel][at]
}

fn Annealer.propose(edit self, panel: PanelIndex) -> Change? {
  partner = @draw_partner(panel)
  (from, to) = (@owners[panel], @owners[partner])
  if from == to or @rng.chance(recut_chance) {
    var involved: List<Int> = [from]
    involved.push_unique(to)
    if @rng.chance(third_chain_chance) { involved.push_unique(@owners[@draw_partner(panel)]) }

    return @recut(involved, panel)
  }

  // The panel joins its partner's chain, and the partner may go the other way.
  var source = @chains[from], target = @chains[to]
  leaving = source.find(panel) else panic("a panel is in its owner")
  joining = target.find(partner) else panic("a panel is in its owner")
  if @rng.chance(swap_chance) {
    swap(edit source[leaving], edit target[joining])
  } else {
    target.insert(joining, source.remove(leaving))
  }

  Change { removed: [from, to], added: [source, target] }
}

type Ordering = as_wired | across | down | nearest | by_shade | shadier_apart

fn Ordering.key(self, panel: Panel, pivot: Panel) -> (Int, Meters) {
  distance = measure.distance(panel.center, pivot.center)
  match self {
    :as_wired => (0, 0)
    :across => (panel.center.x.units, distance)
    :down => (panel.center.y.units, distance)
    :nearest => (0, distance)
    :by_shade => (panel.shade, distance)
    :shadier_apart => (if panel.shade > pivot.shade { 1 } else { 0 }, distance)
  }
}

// Lines up the panels of some chains and cuts them again. A string's penalty only drops when all of
// its shaded panels leave, which trading one at a time would seldom achieve.
fn Annealer.recut(edit self, take removed: List<Int>, pivot: PanelIndex) -> Change? {
  var panels = removed.flat_map(index => @chains[index])
  var lengths = if @rng.chance(same_lengths_chance) {
    removed.map(index => @chains[index].size)
  } else {
    try @draw_lengths(panels.size, removed.size + @rng.between(-1, 1))
  }

  @rng.shuffle(edit lengths)
  ordering = Ordering.all[@rng.below(Ordering.all.size)]
  panels.sort_by(
    panel => ordering.key(@problem.layout.panels[panel], @problem.layout.panels[pivot])
  )
  Change { removed, added: cut_up(panels, lengths) }
}

// Draws `count` allowed lengths that add up to `total`, if there are any.
fn Annealer.draw_lengths(edit self, total: Int, count: Int) -> List<Int>? {
  (shortest, longest) = (@problem.limits.shortest, @problem.limits.longest)
  if not (count * shortest <= total <= count * longest) { return none }

  var lengths = List<Int>(), left = total
  for later in reverse 0..count {
    length =
      @rng.between(max(shortest, left - later * longest), min(longest, left - later * shortest))
    lengths.push(length)
    left -= length
  }

  lengths
}
