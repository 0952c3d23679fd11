// Works out how many strings to put on each input, so that the fewest need fuses.
import ./rooms { Rooms }
import ./shares { InputSets, Share, Shares, SpareCounts }

// The number of strings on each of one pool's inputs, largest first.
pub type GroupSizes = List<Int>

// Fuses count first, and then the pools whose groups change.
data Cost { fuses: Int, changes: Int }

Cost is Ordered

pub type Divider {
  rooms: Rooms,
  most_unfused: Size,  // the most strings that an input takes without fuses
}

pub fn Divider.new(rooms: Rooms, most_unfused: Size) -> Divider { Divider { rooms, most_unfused } }

// Returns the sizes for each pool's groups that need the fewest fuses in all, and changes the
// fewest pools to do it. The given groups have to fit the inputs and use each that has room, and so
// do the new.
pub fn Divider.best_sizes(self, by_pool: [GroupSizes]) -> List<GroupSizes> {
  if @rooms.are_equal() {
    @best_among(SpareCounts(@rooms, by_pool.map(given => given.sum())), by_pool)
  } else {
    @best_among(InputSets(@rooms), by_pool)
  }
}

fn Divider.best_among(self, shares: any Shares, by_pool: [GroupSizes]) -> List<GroupSizes> {
  whole = shares.whole()

  // least[share] is the least cost of the pools so far, if they can use just those inputs.
  // parts[pool][share] is the part of them that the latest pool took.
  var least: List<Cost?> = List.filled(whole + 1, none), parts = List<List<Share>>()
  least[0] = Cost { fuses: 0, changes: 0 }
  for given in by_pool { parts.push(@add_pool(shares, edit least, given)) }

  var best = List<GroupSizes>(), left = whole
  for index, given in reverse by_pool {
    own = parts[index][left]
    rooms = shares.rooms_in(own, given.sum())
    best.push(@sizes_on(rooms, given) else panic("the given groups fit the inputs"))
    left -= own
  }

  best.reversed()
}

// Brings the least costs up to date with one more pool, and returns its part of each share.
fn Divider.add_pool(
  self,
  shares: any Shares,
  edit least: List<Cost?>,
  given: GroupSizes,
) -> List<Share> {
  (whole, largest) = (shares.whole(), shares.largest_for(given.sum()))
  costs = List.filled_by(largest + 1, own => @cost_on(shares.rooms_in(own, given.sum()), given))

  earlier = replace(edit least, List.filled(whole + 1, none))
  var parts = List.filled(whole + 1, Share(0))
  for share in 0..=whole {
    var own = min(share, largest)
    loop {
      if earlier[share - own] is some(rest) and costs[own] is some(cost) {
        total = Cost { fuses: rest.fuses + cost.fuses, changes: rest.changes + cost.changes }
        if not (least[share] is some(rival) and rival <= total) {
          least[share] = total
          parts[share] = own
        }
      }

      if own == 0 { break }
      own = shares.part_below(own, share)
    }
  }

  parts
}

fn Divider.cost_on(self, rooms: [Size], given: GroupSizes) -> Cost? {
  sizes = try @sizes_on(rooms, given)
  Cost { fuses: @fuses(sizes), changes: if sizes == given { 0 } else { 1 } }
}

// The best sizes for a pool's groups on inputs with just these rooms, from the roomiest down. The
// given ones stay if they do as well.
fn Divider.sizes_on(self, rooms: [Size], given: GroupSizes) -> GroupSizes? {
  afresh = try divided(given.sum(), rooms, @most_unfused)
  if given.size != rooms.size or @fuses(afresh) < @fuses(given) { return afresh }
  for rank, strings in given {
    if strings > rooms[rank] { return afresh }
  }

  given
}

pub fn Divider.fuses(self, sizes: GroupSizes) -> Int {
  sizes.sum(strings => if strings > @most_unfused { strings } else { 0 })
}

// Gives each input a string, and then as many as need no fuse. Any input that takes more needs
// fuses for those too, so the rest go on as few as possible, which are the roomiest.
fn divided(strings: Int, rooms: [Size], most_unfused: Size) -> GroupSizes? {
  var sizes = List.filled(rooms.size, 1), left = strings - rooms.size
  if left < 0 { return none }

  for most in [most_unfused, strings] {
    for rank, room in rooms {
      added = min(left, min(room, most) - sizes[rank])
      sizes[rank] += added
      left -= added
    }
  }

  if left == 0 { sizes } else { none }
}
