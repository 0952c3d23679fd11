// The terms in which strings are put on inputs, and the steps that inputs and fuse_saving share.
import ./measure
import ./plan { PanelString }
import ./roof { PanelIndex, Roof }
import ./rooms { Rooms }

// What matters about a string when choosing its partners.
pub data Member { index: Int, length: Int, face: Int, shade: Int }

// The strings on one input.
pub type Group = List<Member>

// The strings of one face and length.
pub type Lot = List<Member>

// Strings that may share inputs with each other, and with no others. That's one lot, or where faces
// have to share, several of one length.
pub type Pool = List<Member>

// The groups that one pool is divided into.
pub type Division = List<Group>

pub fn members_of(layout: Roof, strings: [List<PanelIndex>]) -> List<Member> {
  List.filled_by(strings.size, index => Member {
    index,
    length: strings[index].size,
    face: layout.panels[strings[index][0]].face,
    shade: measure.worst_shade(layout, strings[index]),
  })
}

// Gives each group an input, starting with S1's.
pub fn on_inputs(
  take groups: List<Group>,
  rooms: Rooms,
  strings: [List<PanelIndex>],
) -> List<PanelString> {
  groups.sort_by(group => group.map(member => member.index).sorted())

  var assigned = strings.map(panels => PanelString { input: 0, panels })
  for index, input in rooms.lowest_inputs(groups.map(group => Int(group.size))) {
    for member in groups[index] { assigned[member.index].input = input }
  }

  assigned
}

// A pool that's partly divided: the groups so far, the sizes still to fill, and the strings left.
pub data Partial { groups: Division, unfilled: List<Int>, rest: List<Member> }

// Fills each size in turn from the pool's first lot that has enough strings left, if any has, in
// the pool's order. Sizes below `smallest` stay unfilled.
pub fn fill_unmixed(pool: Pool, sizes: [Int], smallest: Int) -> Partial {
  var lots = pool.group_by(member => member.face).values()
  var groups = Division(), unfilled = List<Int>()
  for size in sizes {
    if size >= smallest and lots.find_where(lot => lot.size >= size) is some(first) {
      groups.push(remove_first(edit lots[first], size))
    } else {
      unfilled.push(size)
    }
  }

  Partial { groups, unfilled, rest: lots.flat_map(lot => lot) }
}

pub fn remove_first(edit members: List<Member>, count: Size) -> Group {
  later = members.split_off(count)
  replace(edit members, later)
}
