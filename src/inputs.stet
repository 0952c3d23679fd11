// Decides which of the new plan's strings share an inverter input, without counting fuses.
import ./groups {
  Division, Group, Lot, Member, Pool, fill_unmixed, members_of, on_inputs, remove_first,
}
import ./plan { PanelString }
import ./roof { PanelIndex, Roof }
import ./rooms { Rooms }

// An input tracks one operating point, so strings share only when they have to, and then with the
// same face and like shade if they can. The inputs have to be able to hold the strings.
pub fn assign(layout: Roof, rooms: Rooms, strings: [List<PanelIndex>]) -> List<PanelString> {
  members =
    members_of(layout, strings).sorted_by(member => (member.length, member.face, member.shade))

  var groups = pack(members, rooms)
  spread(edit groups, rooms)
  on_inputs(groups, rooms, strings)
}

// Fills the fewest inputs that it can without mixing faces needlessly. The largest group is first.
fn pack(members: [Member], rooms: Rooms) -> List<Group> {
  pools = pools_of(members, rooms)
  shares =
    rooms.share_out(pools.map(pool => Int(pool.size))) else panic("the inputs can hold the strings")

  var groups = List<Group>()
  for index, pool in pools {
    groups.extend(fill(pool, shares[index].map(input => Int(rooms.room(input)))))
  }

  groups.sorted_by(group => -group.size)
}

// Decides which lots share inputs. This starts with all those of one length mixed, and takes out
// each one that the inputs leave room for, starting with those that would fill an input best.
fn pools_of(members: [Member], rooms: Rooms) -> List<Pool> {
  lots: List<Lot> = members.chunks_by(member => (member.length, member.face)).map(lot => copy lot)
  var together = Map<Int, Int>()
  var alone = List<Lot>()
  var alone_sizes = List<Int>()
  var mixed = List<Lot>()
  for member in members { together.increment(member.length) }
  for lot in lots.sorted_by(lot => -(lot.size % rooms.roomiest)) {
    var without = copy together
    without[lot[0].length] -= lot.size
    if rooms.can_hold(without.values().filter(size => size > 0) + copy alone_sizes + [lot.size]) {
      alone.push(lot)
      alone_sizes.push(lot.size)
      together = without
    } else {
      mixed.push(lot)
    }
  }

  alone.sort_by(lot => (lot[0].length, lot[0].face))
  alone + mixed.flat_map(lot => lot).group_by(member => member.length).values()
}

// Divides a pool among inputs with these rooms. Each is filled from one lot if any has enough. The
// other strings go lot by lot, and may not fill the last input.
fn fill(pool: Pool, rooms: [Int]) -> Division {
  var partial = fill_unmixed(pool, rooms.sorted().reversed(), smallest: 1)
  for room in partial.unfilled {
    partial.groups.push(remove_first(edit partial.rest, min(room, partial.rest.size)))
  }

  partial.groups
}

// Uses up spare inputs by halving the largest groups, or taking as much as the input has room for.
fn spread(edit groups: List<Group>, rooms: Rooms) {
  // The groups fit on the roomiest inputs, so it's the next roomiest that's spare. No more are of
  // use than one for each string.
  ranked = rooms.ranked(most: groups.sum(group => group.size))
  while groups.size < ranked.size {
    largest = groups.find_max_by(group => group.size) else return
    size = groups[largest].size
    half = groups[largest].split_off(max(size / 2, size - ranked[groups.size]))
    groups.push(half)
  }
}
