// Moves strings to other inputs, where that saves fuses.
part of inputs

// Returns the same strings with the fewest fuses. The plan has to be as `assign` left it, so that
// if any strings share an input, every input with room is in use.
pub fn save_fuses(draft: Plan) -> Plan {
  claim result == draft or plan.fuses_needed(result) < plan.fuses_needed(draft)
  claim if draft.limits.equipment.panel.isc is none { result == draft }

  // Only the strings' inputs change.
  claim result.roof == draft.roof and result.limits == draft.limits
  claim result.strings.map(string => string.panels) == draft.strings.map(string => string.panels)

  // The harm: a fuse is never saved at a cost in cable or shade.
  claim every index, string in draft.strings {
    Totals.of_string(result.roof, result.strings[index].panels)
      == Totals.of_string(draft.roof, string.panels)
  }

  ratings = Ratings.of(draft.limits.equipment) else return draft
  if draft.fuse_count() == 0 { return draft }

  strings = draft.strings.map(string => string.panels)
  bundles =
    members_of(draft.roof, strings).group_by(member => draft.strings[member.index].input).values()
  divider = Divider(draft.limits.rooms, ratings.most_unfused())
  alone = if draft.keeps_faces_apart() {
    unmixed_lots(bundles).keys()
  } else {
    lots_left_alone(bundles, divider)
  }

  pools = pooled(bundles, alone)
  var divided = List<Bundle>()
  for index, groups in divider.best_groups(pools.map(groups_in)) {
    divided.extend(divided_into(pools[index], groups))
  }

  assigned = numbered(divided, draft.limits.rooms, strings)
  moved = Plan.checked(draft.roof, draft.limits, assigned) catch _ {
    panic("moving strings broke a rule")
  }

  if moved.fuse_count() < draft.fuse_count() { moved } else { draft }
}

// Bundles whose strings may be divided afresh among them.
type Pool = List<Bundle>

data LotId { length: Int, face: Int }

fn Member.lot(self) -> LotId { LotId { length: @length, face: @face } }

// The lots that share no input with another, and the number of strings in each.
fn unmixed_lots(bundles: [Bundle]) -> Map<LotId, Int> {
  var sizes = Map<LotId, Int>(), mixed = Set<LotId>()
  for bundle in bundles {
    lots = bundle.map(member => member.lot())
    for lot in lots { sizes.increment(lot) }
    if lots.any(lot => lot != lots[0]) { mixed.extend(lots) }
  }

  sizes.retain((lot, _) => not mixed.has(lot))
  sizes
}

// Where faces have to share anyway, an unmixed lot only stays so if that costs no fuse. Larger lots
// get the first chance. A roof may have thousands of lots, so like ones are tried together.
fn lots_left_alone(bundles: [Bundle], divider: Divider) -> List<LotId> {
  var alone = List<LotId>()
  fewest = fewest_fuses(bundles, alone, divider)
  sizes = unmixed_lots(bundles)
  largest_first = sizes.keys().sorted_by(lot => -sizes[lot])
  for _, alike in largest_first.group_by(lot => (lot.length, sizes[lot])) {
    count = List.filled_by(alike.size, last => last).partition_point(last => {
      fewest_fuses(bundles, copy alone + alike[..=last], divider) == fewest
    })

    alone.extend(alike[..count])
  }

  alone
}

fn fewest_fuses(bundles: [Bundle], alone: [LotId], divider: Divider) -> Int {
  divider.best_groups(pooled(bundles, alone).map(groups_in)).sum(groups => divider.fuses(groups))
}

// Each lot in `alone` is a pool, and so are all the other strings of each length.
fn pooled(bundles: [Bundle], alone: [LotId]) -> List<Pool> {
  separate = Set.of(alone)
  bundles
    .group_by(bundle => {
      lot = bundle[0].lot()
      (lot.length, if separate.has(lot) { some(lot.face) } else { none })
    })
    .values()
}

fn groups_in(pool: Pool) -> Groups { pool.map(bundle => Int(bundle.size)).sorted().reversed() }

// A pool that already has these groups stays.
fn divided_into(pool: Pool, groups: Groups) -> Pool {
  if groups == groups_in(pool) { return pool }
  divided_afresh(pool.flat_map(bundle => bundle), groups)
}

fn divided_afresh(members: [Member], groups: Groups) -> Pool {
  // The harm: putting faces first never adds a mixed input, or a fuse. Sizes decide the fuses.
  claim has_sizes(result, groups)
  claim mixed_count(result) <= mixed_count(by_shade(members, groups))

  (faces_first, shade_alone) = (by_face(members, groups), by_shade(members, groups))
  if mixed_count(faces_first) < mixed_count(shade_alone) { faces_first } else { shade_alone }
}

spec fn has_sizes(pool: [Bundle], groups: [Int]) -> Bool {
  every size: Int {
    pool.count(bundle => bundle.size == size) == groups.count(strings => strings == size)
  }
}

fn mixed_count(pool: Pool) -> Int {
  pool.count(bundle => bundle.any(member => member.face != bundle[0].face))
}

// The least shaded strings fill the largest group.
fn by_shade(members: [Member], groups: Groups) -> Pool {
  claim has_sizes(result, groups)

  var left = members.sorted_by(member => (member.shade, member.index)), bundles = Pool()
  for size in groups { bundles.push(remove_first(edit left, size)) }
  bundles
}

// Each group of two or more is filled from the first face that has enough left, if any has. The
// other strings go by shade.
fn by_face(members: [Member], groups: Groups) -> Pool {
  claim has_sizes(result, groups)

  var lots = members
    .sorted_by(member => (member.face, member.shade, member.index))
    .group_by(member => member.face)
    .values()
  var bundles = Pool(), unfilled = Groups()
  for size in groups {
    if size >= 2 and lots.find_where(lot => lot.size >= size) is some(first) {
      bundles.push(remove_first(edit lots[first], size))
    } else {
      unfilled.push(size)
    }
  }

  bundles + by_shade(lots.flat_map(lot => lot), unfilled)
}
