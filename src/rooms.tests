import random
import ./samples

fn having(rooms: [Int]) -> Rooms { Rooms.of(samples.with_rooms(1, 1, rooms).equipment) }

test "each input's room is only kept if they differ" {
  expect having([2, 0, 1]) == Rooms { unequal: [2, 0, 1], count: 3, roomiest: 2 }
  expect having([2, 2]) == Rooms.of(samples.limits(1, 1, inputs: 2, strings_per_input: 2).equipment)
  expect having([2, 0, 1]).usable() == 2 and having([0, 0]).usable() == 0
}

test "rooms are ranked from the roomiest down, without those that are empty" {
  expect having([1, 0, 3, 2]).ranked(9) == [3, 2, 1] and having([1, 0, 3, 2]).ranked(2) == [3, 2]
  expect having([2, 2, 2]).ranked(9) == [2, 2, 2] and having([2, 2, 2]).ranked(2) == [2, 2]
  expect having([2, 3, 0, 3, 1]).smaller() == [1, 2] and having([2, 2]).smaller().is_empty()
}

test "the largest pool doesn't always get the roomiest input" {
  expect having([2, 3, 2]).share_out([4, 3]).map(shares => shares.map(share => share.sorted()))
    == [[0, 2], [1]]
}

test "twelve inputs can all be needed" {
  rooms = having([1, 2, 3, 4, 5, 6, 7, 8, 9, 10, 11, 12])
  expect rooms.can_hold([13, 13, 13, 13, 13, 13]) and not rooms.can_hold([1, 1, 76])
}

test "pools get the fewest inputs that trying every way finds" {
  var rng = random.new(1), held = 0
  for _ in 0..1000 {
    rooms = List.filled_by(rng.between(1, 6), _ => rng.below(5))
    pool_sizes = List.filled_by(rng.below(4), _ => rng.between(1, 6))
    found = having(rooms).share_out(pool_sizes)
    expect (rooms, pool_sizes, found.map(shares => shares.sum(share => Int(share.size))))
      == (rooms, pool_sizes, samples.fewest_to_hold(pool_sizes, rooms))
    expect having(rooms).can_hold(pool_sizes) == (found is not none)

    shares = found else continue
    used = shares.flat_map(share => share)
    expect Set.of(used).size == used.size
    for pool, share in shares { expect share.sum(input => rooms[input]) >= pool_sizes[pool] }
    held += 1
  }

  expect 300 < held < 700
}
