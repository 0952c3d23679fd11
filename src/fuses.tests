import random
import ./samples

// An input takes two strings without fuses.
fn best_on(rooms: [Int], by_pool: [GroupSizes]) -> List<GroupSizes> {
  Divider(samples.with_rooms(1, 1, rooms).rooms, 2).best_sizes(by_pool)
}

test "an even split is sometimes best, and sometimes not" {
  expect best_on([3, 3], [[3, 1]]) == [[2, 2]]
  expect best_on([6, 6], [[3, 3]]) == [[4, 2]]
}

test "strings only move to an input with room" {
  expect best_on([1, 0, 3], [[3, 1]]) == [[3, 1]]
  expect best_on([3, 3], [[3, 3]]) == [[3, 3]]
}

test "a pool gives up an input to save another's fuses" {
  expect best_on([3, 3, 3, 3], [[2, 1, 1], [3]]) == [[2, 2], [2, 1]]
}

test "a pool takes on fuses if that saves more of another's" {
  expect best_on([3, 3, 3, 3], [[2, 1], [3, 3]]) == [[3], [2, 2, 2]]
}

test "no input is left empty, though fewer would do" {
  expect best_on([3, 3, 3, 3], [[3, 1, 1, 1]]) == [[2, 2, 1, 1]]
}

test "a pool with nothing to save keeps its groups" {
  expect best_on([5, 5, 5, 5], [[4, 4], [3, 3]]) == [[4, 4], [4, 2]]
}

test "pools get the fewest fuses that trying every way finds" {
  var rng = random.new(1), saved = 0
  for round in 0..1000 {
    (most_unfused, usual) = (rng.between(1, 3), rng.between(1, 6))
    rooms =
      List.filled_by(rng.between(1, 5), _ => if round % 2 == 0 { usual } else { rng.below(7) })
    ranked = rooms.filter(room => room > 0).sorted()
    by_pool = ranked
      .map(room => (rng.below(3), rng.between(1, room)))
      .group_by(((pool, _)) => pool)
      .map((_, groups) => groups.map(((_, strings)) => strings).sorted().reversed())

    divider = Divider(samples.with_rooms(1, 1, rooms).rooms, most_unfused)
    best = divider.best_sizes(by_pool)
    pool_sizes = by_pool.map(sizes => sizes.sum())
    expect best.map(sizes => sizes.sum()) == pool_sizes
      and best.all(sizes => sizes.reversed().is_sorted())

    all_sizes = best.flat_map(sizes => sizes).sorted()
    expect all_sizes.size == ranked.size
    for rank, strings in all_sizes { expect 1 <= strings <= ranked[rank] }

    expect (rooms, by_pool, samples.fewest_fuses(pool_sizes, rooms, most_unfused))
      == (rooms, by_pool, some(divider.fuses(all_sizes)))
    expect (best == by_pool)
      == (divider.fuses(all_sizes) == by_pool.sum(sizes => divider.fuses(sizes)))
    if best != by_pool { saved += 1 }
  }

  expect saved > 200
}
