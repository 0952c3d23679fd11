// The room on each of the inverter's inputs, and which strings that lets them hold.
import ./currents
import ./equipment { Count, Equipment }

// Only the first `count` inputs matter. Those beyond `unequal` are all like the roomiest.
pub type Rooms {
  pub readonly unequal: List<Size>,  // every input's room, or none of them if they're all equal
  pub readonly count: Size,
  pub readonly roomiest: Count,
}
  claim @unequal.size <= @count

pub spec fn has_room(rooms: Rooms, input: Int, strings: Int) -> Bool {
  input < rooms.count and strings <= (rooms.unequal.get(input) else rooms.roomiest)
}

// The rooms allow just what the job's figures do.
pub spec fn are_for(rooms: Rooms, figures: Equipment) -> Bool {
  every input: Size {
    every strings: Size {
      if strings > 0 {
        has_room(rooms, input, strings) == currents.may_take(figures, input, strings)
      }
    }
  }
}

pub fn Rooms.of(figures: Equipment) -> Rooms {
  claim are_for(result, figures)

  each_room = for_each_figure(figures)
  roomiest = each_room.max() else panic("an inverter has an input")

  // An inverter with no room at all counts as one with no inputs, so that nothing divides by zero.
  if roomiest == 0 { return Rooms { unequal: [], count: 0, roomiest: 1 } }

  are_equal = each_room.all(room => room == roomiest)
  Rooms {
    unequal: if are_equal { [] } else { each_room },
    count: figures.inverter.inputs,
    roomiest,
  }
}

// A room for each figure in `max_amps`, which is just one if that's for every input, or isn't
// given.
pub fn for_each_figure(figures: Equipment) -> List<Size> {
  count = if figures.inverter.max_amps is some(:for_each(limits)) { limits.size } else { 1 }
  List.filled_by(count, input => currents.room(figures, input))
}

pub fn Rooms.are_equal(self) -> Bool { @unequal.is_empty() }

pub fn Rooms.room(self, input: Size) -> Size {
  if input >= @count { 0 } else { @unequal.get(input) else @roomiest }
}

// The number of inputs that have room for a string.
pub fn Rooms.usable(self) -> Int { @count - @unequal.count(room => room == 0) }

// The inputs that this many equal strings take, if each is like the roomiest.
pub fn Rooms.inputs_for(self, strings: Int) -> Int { strings.ceil_div(@roomiest) }

// A pool is some strings that may share inputs with each other, and with no others. This is given
// the number of strings in each, which is never 0.
pub fn Rooms.can_hold(self, pool_sizes: [Int]) -> Bool {
  pool_sizes.sum(strings => @inputs_for(strings)) <= @usable()
    and (@are_equal() or share_out_unequal(@unequal, pool_sizes) is not none)
}

// Returns the inputs for each pool, with as few as possible in all, or none if they can't be held.
pub fn Rooms.share_out(self, pool_sizes: [Int]) -> List<List<Size>>? {
  if not @are_equal() { return share_out_unequal(@unequal, pool_sizes) }
  if not @can_hold(pool_sizes) { return none }

  var shares = List<List<Size>>(), used = 0
  for strings in pool_sizes {
    needed = @inputs_for(strings)
    shares.push(List.filled_by(needed, offset => Size(used + offset)))
    used += needed
  }

  shares
}

// Gives groups of these sizes, in turn, the lowest input that leaves room for those after them.
pub fn Rooms.lowest_inputs(self, sizes: [Int]) -> List<Size> {
  if @are_equal() { return List.filled_by(sizes.size, input => Size(input)) }

  var free = List.filled_by(@count, input => Size(input)), chosen = List<Size>()
  for index, size in sizes {
    lowest = free.find_where(input => {
      others = free.filter(other => other != input).map(other => @room(other))
      size <= @room(input) and have_an_input_each(sizes[index + 1..], others)
    }) else panic("the groups fit the inputs")

    chosen.push(free.remove(lowest))
  }

  chosen
}

fn have_an_input_each(sizes: [Int], rooms: [Size]) -> Bool {
  sizes.all(size => sizes.count(other => other >= size) <= rooms.count(room => room >= size))
}

// How far some inputs get through the pools, taken in order, and the rank of the one that's last.
data Progress { pool: Int, placed: Int, last: Int }

// Getting further never hurts, so this only keeps the furthest that each set of inputs can get.
// Sets are bit masks with the roomiest input lowest, so the first that holds every pool is a
// smallest.
fn share_out_unequal(rooms: [Size], pool_sizes: [Int]) -> List<List<Size>>? {
  ranked = List
    .filled_by(rooms.size, input => Size(input))
    .filter(input => rooms[input] > 0)
    .sorted_by(input => -rooms[input])

  var furthest: List<Progress> = [Progress { pool: 0, placed: 0, last: 0 }]
  while furthest[furthest.size - 1].pool < pool_sizes.size {
    set = furthest.size
    if set == 1 << ranked.size { return none }

    var best = furthest[0]
    for rank, input in ranked {
      if (set >> rank) % 2 == 0 { continue }
      next = furthest[set - (1 << rank)].after(rank, rooms[input], pool_sizes)
      if (next.pool, next.placed) >= (best.pool, best.placed) { best = next }
    }

    furthest.push(best)
  }

  var shares = List.filled(pool_sizes.size, List<Size>()), left = furthest.size - 1
  while left > 0 {
    rank = furthest[left].last
    left -= 1 << rank
    shares[furthest[left].pool].push(ranked[rank])
  }

  shares
}

fn Progress.after(self, rank: Int, room: Int, pool_sizes: [Int]) -> Progress {
  if @placed + room < pool_sizes[@pool] {
    Progress { pool: @pool, placed: @placed + room, last: rank }
  } else {
    Progress { pool: @pool + 1, placed: 0, last: rank }
  }
}
