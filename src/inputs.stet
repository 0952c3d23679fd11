// Decides which strings share an inverter input.
part fuse_saving

import ./currents { Ratings }
import ./fuses { Divider, Groups }
import ./measure { Totals }
import ./plan { PanelString, Plan }
import ./roof { PanelIndex, Roof }
import ./rooms { Rooms }

// What matters about a string when choosing its partners.
data Member { index: Int, length: Int, face: Int, shade: Int }

// The strings on one input.
type Bundle = List<Member>

// The strings of one face and length.
type Lot = List<Member>

// An input tracks one operating point, so strings share only when they have to, and then with the
// same face and like shade if they can. The inputs have to be able to hold the strings.
pub fn assign(layout: Roof, rooms: Rooms, strings: [List<PanelIndex>]) -> List<PanelString> {
  members =
    members_of(layout, strings).sorted_by(member => (member.length, member.face, member.shade))

  var bundles = pack(members, rooms)
  spread(edit bundles, rooms)
  numbered(bundles, rooms, strings)
}

fn members_of(layout: Roof, strings: [List<PanelIndex>]) -> List<Member> {
  List.filled_by(strings.size, index => Member {
    index,
    length: strings[index].size,
    face: layout.panels[strings[index][0]].face,
    shade: measure.worst_shade(layout, strings[index]),
  })
}

// Gives each bundle an input, starting with S1's.
fn numbered(
  take bundles: List<Bundle>,
  rooms: Rooms,
  strings: [List<PanelIndex>],
) -> List<PanelString> {
  bundles.sort_by(bundle => bundle.map(member => member.index).sorted())

  var assigned = strings.map(panels => PanelString { input: 0, panels })
  for index, input in lowest_inputs(bundles.map(bundle => Int(bundle.size)), rooms) {
    for member in bundles[index] { assigned[member.index].input = input }
  }

  assigned
}

// Fills the fewest inputs that it can without mixing faces needlessly. The largest bundle is first.
fn pack(members: [Member], rooms: Rooms) -> List<Bundle> {
  pools = pools_of(members, rooms)
  shares = rooms.share_out(pools.map(lots => lots.sum(lot => Int(lot.size))))
    else panic("the inputs can hold the strings")

  var bundles = List<Bundle>()
  for index, lots in pools {
    bundles.extend(fill(lots, shares[index].map(input => rooms.room(input))))
  }

  bundles.sorted_by(bundle => -bundle.size)
}

// Groups the lots that share inputs. This starts with all those of one length mixed, and takes out
// each one that the inputs leave room for, starting with those that would fill an input best.
fn pools_of(members: [Member], rooms: Rooms) -> List<List<Lot>> {
  lots: List<Lot> = members.chunks_by(member => (member.length, member.face)).map(lot => copy lot)
  var together = Map<Int, Int>()
  var alone = List<Lot>()
  var alone_sizes = List<Int>()
  var mixed = List<Lot>()
  for member in members { together.increment(member.length) }
  for lot in lots.sorted_by(lot => -(lot.size % rooms.roomiest)) {
    var without = copy together
    without[lot[0].length] -= lot.size
    if rooms.can_hold(without.values().filter(size => size > 0) + copy alone_sizes + [lot.size]) {
      alone.push(lot)
      alone_sizes.push(lot.size)
      together = without
    } else {
      mixed.push(lot)
    }
  }

  alone.sort_by(lot => (lot[0].length, lot[0].face))
  alone.map(lot => List.filled(1, lot)) + mixed.group_by(lot => lot[0].length).values()
}

// Divides a pool among inputs with these rooms. Each is filled from one lot if any has enough.
fn fill(take lots: List<Lot>, rooms: [Size]) -> List<Bundle> {
  var bundles = List<Bundle>(), unfilled = List<Size>()
  for room in rooms.sorted().reversed() {
    if edit lots.first_where(lot => lot.size >= room) is some(lot) {
      bundles.push(remove_first(edit lot, room))
    } else {
      unfilled.push(room)
    }
  }

  var rest = lots.flat_map(lot => lot)
  for room in unfilled { bundles.push(remove_first(edit rest, min(room, rest.size))) }
  bundles
}

fn remove_first(edit members: List<Member>, count: Size) -> Bundle {
  later = members.split_off(count)
  replace(edit members, later)
}

// Uses up spare inputs by halving the largest bundles, or taking as much as the input has room for.
fn spread(edit bundles: List<Bundle>, rooms: Rooms) {
  // The bundles fit on the roomiest inputs, so it's the next roomiest that's spare.
  ranked = rooms.listed.sorted().reversed()
  while bundles.size < rooms.usable() {
    largest = bundles.find_max_by(bundle => bundle.size) else return
    size = bundles[largest].size
    if size == 1 { return }
    room = ranked.get(bundles.size) else rooms.roomiest
    half = bundles[largest].split_off(max(size / 2, size - room))
    bundles.push(half)
  }
}

// Gives bundles of these sizes, in turn, the lowest input that leaves room for those after them.
fn lowest_inputs(sizes: [Int], rooms: Rooms) -> List<Size> {
  if rooms.are_equal() { return List.filled_by(sizes.size, input => Size(input)) }

  var free = List.filled_by(rooms.count, input => Size(input)), chosen = List<Size>()
  for index, size in sizes {
    lowest = free.find_where(input => {
      others = free.filter(other => other != input).map(other => rooms.room(other))
      size <= rooms.room(input) and have_an_input_each(sizes[index + 1..], others)
    }) else panic("the bundles fit the inputs")

    chosen.push(free.remove(lowest))
  }

  chosen
}

fn have_an_input_each(sizes: [Int], rooms: [Size]) -> Bool {
  sizes.all(size => sizes.count(other => other >= size) <= rooms.count(room => room >= size))
}
