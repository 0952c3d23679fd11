// Decides which strings share an inverter input.
import ./equipment { Count, Inverter }
import ./measure
import ./plan { PanelString }
import ./roof { PanelIndex, Roof }

// Which equal strings may share an input.
pub type Sharing = within_faces | across_faces

// Counts the inputs that some strings need, given that only equal strings may share one.
pub type Demand { per_input: Count, by_length: Map<Int, Int> = Map(), pub readonly inputs: Int = 0 }

pub fn Demand.new(per_input: Count) -> Demand { Demand { per_input } }
pub fn Demand.add(edit self, length: Int) { @change(length, 1) }
pub fn Demand.remove(edit self, length: Int) { @change(length, -1) }

// Keeps later strings off the inputs that are counted so far.
pub fn Demand.close_inputs(edit self) { @by_length.clear() }

// Each length that has a partly filled input, in order, with the number of strings on that input.
pub fn Demand.openings(self) -> List<(Int, Int)> {
  @by_length
    .map((length, count) => (length, count % @per_input))
    .filter(((_, taken)) => taken > 0)
    .sorted()
}

pub fn Demand.change(edit self, length: Int, difference: Int) {
  edit count = @by_length.get_or_insert(length, 0)
  @inputs += (count + difference).ceil_div(@per_input) - count.ceil_div(@per_input)
  count += difference
}

// What matters about a string when choosing its partners.
data Member { index: Int, length: Int, face: Int, shade: Int }

// The strings on one input.
type Bundle = List<Member>

// An input tracks one operating point, so strings share only when they have to, and then with the
// same face and like shade if they can. If the inverter has too few inputs, this uses more.
pub fn assign(layout: Roof, inverter: Inverter, strings: [List<PanelIndex>]) -> List<PanelString> {
  var members = List.filled_by(strings.size, index => Member {
    index,
    length: strings[index].size,
    face: layout.panels[strings[index][0]].face,
    shade: measure.worst_shade(layout, strings[index]),
  })

  members.sort_by(member => (member.length, member.face, member.shade))

  var bundles = pack(members, inverter)
  spread(edit bundles, inverter.inputs)
  bundles.sort_by(bundle => bundle.map(member => member.index).sorted())

  var assigned = strings.map(panels => PanelString { input: 0, panels })
  for input, bundle in bundles {
    for member in bundle { assigned[member.index].input = input }
  }

  assigned
}

// Fills inputs a face at a time, and mixes faces only where the inputs would run out.
fn pack(members: [Member], inverter: Inverter) -> List<Bundle> {
  per_input = inverter.strings_per_input
  var bundles = List<Bundle>(), unfilled = List<Bundle>()
  for alike in members.chunks_by(member => (member.length, member.face)) {
    for bundle in alike.chunks(per_input) {
      if bundle.size == per_input { bundles.push(bundle) } else { unfilled.push(bundle) }
    }
  }

  // This starts with all of them mixed, and takes out each one that the inputs leave room for.
  var demand = Demand(per_input), mixed = List<Member>()
  for member in unfilled.flat_map(bundle => bundle) { demand.add(member.length) }
  for bundle in unfilled.sorted_by(bundle => -bundle.size) {
    var without = copy demand
    for member in bundle { without.remove(member.length) }
    if bundles.size + 1 + without.inputs <= inverter.inputs {
      bundles.push(bundle)
      demand = without
    } else {
      mixed.extend(bundle)
    }
  }

  for _, equal in mixed.group_by(member => member.length) {
    for bundle in equal.chunks(per_input) { bundles.push(bundle) }
  }

  bundles
}

// Uses up spare inputs by halving the largest bundles.
fn spread(edit bundles: List<Bundle>, input_count: Int) {
  while bundles.size < input_count {
    largest = bundles.find_max_by(bundle => bundle.size) else return
    size = bundles[largest].size
    if size == 1 { return }
    half = bundles[largest].split_off(size / 2)
    bundles.push(half)
  }
}
