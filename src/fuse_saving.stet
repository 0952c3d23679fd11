// Moves strings to other inputs, where that saves fuses. This chooses the pools, and which strings
// go together. fuses.stet works out the sizes of their groups.
import ./currents { Ratings }
import ./fuses { Divider, GroupSizes }
import ./groups { Division, Group, Member, Pool, fill_unmixed, members_of, on_inputs, remove_first }
import ./measure { Totals }
import ./plan { Plan }

// Returns the same strings with the fewest fuses. The plan has to be as `inputs.assign` left it,
// so that if any strings share an input, every input with room is in use.
pub fn save_fuses(draft: Plan) -> Plan {
  claim result == draft or plan.fuses_needed(result) < plan.fuses_needed(draft)
  claim if draft.limits.equipment.panel.isc is none { result == draft }

  // Only the strings' inputs change.
  claim result.roof == draft.roof and result.limits == draft.limits
  claim result.strings.map(string => string.panels) == draft.strings.map(string => string.panels)

  // The harm: a fuse is never saved at a cost in cable or shade.
  claim every index, string in draft.strings {
    Totals.of_string(result.roof, result.strings[index].panels)
      == Totals.of_string(draft.roof, string.panels)
  }

  ratings = Ratings.of(draft.limits.equipment) else return draft
  if draft.fuse_count() == 0 { return draft }

  strings = draft.strings.map(string => string.panels)
  groups =
    members_of(draft.roof, strings).group_by(member => draft.strings[member.index].input).values()
  divider = Divider(draft.limits.rooms, ratings.most_unfused())
  alone = if draft.keeps_faces_apart() {
    unmixed_lots(groups).keys()
  } else {
    lots_left_alone(groups, divider)
  }

  divisions = by_pool(groups, alone)
  var divided = List<Group>()
  for index, sizes in divider.best_sizes(divisions.map(sizes_of)) {
    divided.extend(divided_into(divisions[index], sizes))
  }

  assigned = on_inputs(divided, draft.limits.rooms, strings)
  moved = Plan.checked(draft.roof, draft.limits, assigned) catch _ {
    panic("moving strings broke a rule")
  }

  if moved.fuse_count() < draft.fuse_count() { moved } else { draft }
}

data LotId { length: Int, face: Int }

fn LotId.of(member: Member) -> LotId { LotId { length: member.length, face: member.face } }

// The lots that share no input with another, and the number of strings in each.
fn unmixed_lots(groups: [Group]) -> Map<LotId, Int> {
  var sizes = Map<LotId, Int>(), mixed = Set<LotId>()
  for group in groups {
    lots = group.map(LotId.of)
    for lot in lots { sizes.increment(lot) }
    if lots.any(lot => lot != lots[0]) { mixed.extend(lots) }
  }

  sizes.retain((lot, _) => not mixed.has(lot))
  sizes
}

// Where faces have to share anyway, an unmixed lot only stays so if that costs no fuse. Larger lots
// get the first chance. A roof may have thousands of lots, so like ones are tried together.
fn lots_left_alone(groups: [Group], divider: Divider) -> List<LotId> {
  var alone = List<LotId>()
  fewest = fewest_fuses(groups, alone, divider)
  sizes = unmixed_lots(groups)
  largest_first = sizes.keys().sorted_by(lot => -sizes[lot])
  for _, alike in largest_first.group_by(lot => (lot.length, sizes[lot])) {
    count = List.filled_by(alike.size, last => last).partition_point(last => {
      fewest_fuses(groups, copy alone + alike[..=last], divider) == fewest
    })

    alone.extend(alike[..count])
  }

  alone
}

fn fewest_fuses(groups: [Group], alone: [LotId], divider: Divider) -> Int {
  divider.best_sizes(by_pool(groups, alone).map(sizes_of)).sum(sizes => divider.fuses(sizes))
}

// Each lot in `alone` is a pool, and so are all the other strings of each length.
fn by_pool(groups: [Group], alone: [LotId]) -> List<Division> {
  separate = Set.of(alone)
  groups
    .group_by(group => {
      lot = LotId.of(group[0])
      (lot.length, if separate.has(lot) { some(lot.face) } else { none })
    })
    .values()
}

fn sizes_of(division: Division) -> GroupSizes {
  division.map(group => Int(group.size)).sorted().reversed()
}

// A division that already has these sizes stays.
fn divided_into(division: Division, sizes: GroupSizes) -> Division {
  if sizes == sizes_of(division) { return division }
  divided_afresh(division.flat_map(group => group), sizes)
}

fn divided_afresh(pool: Pool, sizes: GroupSizes) -> Division {
  // The harm: putting faces first never adds a mixed input, or a fuse. Sizes decide the fuses.
  claim has_sizes(result, sizes)
  claim mixed_count(result) <= mixed_count(by_shade(pool, sizes))

  (faces_first, shade_alone) = (by_face(pool, sizes), by_shade(pool, sizes))
  if mixed_count(faces_first) < mixed_count(shade_alone) { faces_first } else { shade_alone }
}

spec fn has_sizes(division: [Group], sizes: [Int]) -> Bool {
  every size: Int {
    division.count(group => group.size == size) == sizes.count(strings => strings == size)
  }
}

fn mixed_count(division: Division) -> Int {
  division.count(group => group.any(member => member.face != group[0].face))
}

// The least shaded strings fill the largest group.
fn by_shade(pool: Pool, sizes: GroupSizes) -> Division {
  claim has_sizes(result, sizes)

  var left = pool.sorted_by(member => (member.shade, member.index)), groups = Division()
  for size in sizes { groups.push(remove_first(edit left, size)) }
  groups
}

// Each group of two or more is filled from the first face that has enough left, if any has. The
// other strings go by shade.
fn by_face(pool: Pool, sizes: GroupSizes) -> Division {
  claim has_sizes(result, sizes)

  in_order = pool.sorted_by(member => (member.face, member.shade, member.index))
  partial = fill_unmixed(in_order, sizes, smallest: 2)
  partial.groups + by_shade(partial.rest, partial.unfilled)
}
