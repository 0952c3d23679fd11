import random
import ./samples

// An input takes two strings without fuses.
fn best_on(rooms: [Int], pools: [Groups]) -> List<Groups> {
  Divider(samples.with_rooms(1, 1, rooms).rooms, 2).best_groups(pools)
}

test "an even split is sometimes best, and sometimes not" {
  expect best_on([3, 3], [[3, 1]]) == [[2, 2]]
  expect best_on([6, 6], [[3, 3]]) == [[4, 2]]
}

test "strings only move to an input with room" {
  expect best_on([1, 0, 3], [[3, 1]]) == [[3, 1]]
  expect best_on([3, 3], [[3, 3]]) == [[3, 3]]
}

test "a pool gives up an input to save another's fuses" {
  expect best_on([3, 3, 3, 3], [[2, 1, 1], [3]]) == [[2, 2], [2, 1]]
}

test "a pool takes on fuses if that saves more of another's" {
  expect best_on([3, 3, 3, 3], [[2, 1], [3, 3]]) == [[3], [2, 2, 2]]
}

test "no input is left empty, though fewer would do" {
  expect best_on([3, 3, 3, 3], [[3, 1, 1, 1]]) == [[2, 2, 1, 1]]
}

test "a pool with nothing to save keeps its groups" {
  expect best_on([5, 5, 5, 5], [[4, 4], [3, 3]]) == [[4, 4], [4, 2]]
}

test "pools get the fewest fuses that trying every way finds" {
  var rng = random.new(1), saved = 0
  for round in 0..1000 {
    (most_unfused, usual) = (rng.between(1, 3), rng.between(1, 6))
    rooms =
      List.filled_by(rng.between(1, 5), _ => if round % 2 == 0 { usual } else { rng.below(7) })
    ranked = rooms.filter(room => room > 0).sorted()
    pools = ranked
      .map(room => (rng.below(3), rng.between(1, room)))
      .group_by(((pool, _)) => pool)
      .map((_, groups) => groups.map(((_, strings)) => strings).sorted().reversed())

    divider = Divider(samples.with_rooms(1, 1, rooms).rooms, most_unfused)
    best = divider.best_groups(pools)
    sizes = pools.map(pool => pool.sum())
    expect best.map(pool => pool.sum()) == sizes and best.all(pool => pool.reversed().is_sorted())

    groups = best.flat_map(pool => pool).sorted()
    expect groups.size == ranked.size
    for rank, strings in groups { expect 1 <= strings <= ranked[rank] }

    expect (rooms, pools, samples.fewest_fuses(sizes, rooms, most_unfused))
      == (rooms, pools, some(divider.fuses(groups)))
    expect (best == pools) == (divider.fuses(groups) == pools.sum(pool => divider.fuses(pool)))
    if best != pools { saved += 1 }
  }

  expect saved > 200
}
