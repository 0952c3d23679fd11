// The searches that Rooms needs where the inputs' rooms differ. Each takes every input's room, and
// there are at most 12.

// The inputs that have room, with the roomiest first.
pub fn by_room(rooms: [Size]) -> List<Size> {
  List
    .filled_by(rooms.size, input => Size(input))
    .filter(input => rooms[input] > 0)
    .sorted_by(input => -rooms[input])
}

// How far some inputs get through the pools, taken in order, and the rank of the one that's last.
data Progress { pool: Int, placed: Int, last: Int }

// Getting further never hurts, so this only keeps the furthest that each set of inputs can get.
// Sets are bit masks with the roomiest input lowest, so the first that holds every pool is a
// smallest.
pub fn share_out(rooms: [Size], pool_sizes: [Int]) -> List<List<Size>>? {
  ranked = by_room(rooms)
  var furthest: List<Progress> = [Progress { pool: 0, placed: 0, last: 0 }]
  while furthest[furthest.size - 1].pool < pool_sizes.size {
    set = furthest.size
    if set == 1 << ranked.size { return none }

    var best = furthest[0]
    for rank, input in ranked {
      if (set >> rank) % 2 == 0 { continue }
      next = furthest[set - (1 << rank)].after(rank, rooms[input], pool_sizes)
      if (next.pool, next.placed) >= (best.pool, best.placed) { best = next }
    }

    furthest.push(best)
  }

  var shares = List.filled(pool_sizes.size, List<Size>()), left = furthest.size - 1
  while left > 0 {
    rank = furthest[left].last
    left -= 1 << rank
    shares[furthest[left].pool].push(ranked[rank])
  }

  shares
}

fn Progress.after(self, rank: Int, room: Int, pool_sizes: [Int]) -> Progress {
  if @placed + room < pool_sizes[@pool] {
    Progress { pool: @pool, placed: @placed + room, last: rank }
  } else {
    Progress { pool: @pool + 1, placed: 0, last: rank }
  }
}

pub fn lowest_inputs(rooms: [Size], sizes: [Int]) -> List<Size> {
  var free = List.filled_by(rooms.size, input => Size(input)), chosen = List<Size>()
  for index, size in sizes {
    lowest = free.find_where(input => {
      others = free.filter(other => other != input).map(other => rooms[other])
      size <= rooms[input] and have_an_input_each(sizes[index + 1..], others)
    }) else panic("the groups fit the inputs")

    chosen.push(free.remove(lowest))
  }

  chosen
}

fn have_an_input_each(sizes: [Int], rooms: [Size]) -> Bool {
  sizes.all(size => sizes.count(other => other >= size) <= rooms.count(room => room >= size))
}
