import random
import ./samples

test "a face's cuts are listed, with those that take fewer inputs first, and then fewer strings" {
  expect of_face(12, samples.limits(3, 6))
    == [[6, 6], [6, 3, 3], [4, 4, 4], [3, 3, 3, 3], [5, 4, 3]]
  expect of_face(12, samples.limits(3, 6, inputs: 1, strings_per_input: 3)) == [[6, 6], [4, 4, 4]]
  expect of_face(7, samples.limits(4, 6)).is_empty()
}

test "a face's cuts suit each input's room" {
  expect of_face(10, samples.with_rooms(1, 3, [3, 1])) == [[3, 3, 3, 1]]
}

test "a large face's cuts are limited, but it still gets some" {
  expect of_face(60, samples.limits(6, 11)).size == max_cuts
  expect of_face(each(250, 10_000), samples.limits(6, 11, inputs: 5000)).size == max_cuts
}

// Every way to finish a cut, one string at a time from the longest down.
fn all_cuts(left: Int, cut: Cut, limits: Limits) -> List<Cut> {
  if left == 0 { return [cut] }

  var found = List<Cut>()
  for length in limits.shortest..=min(cut.last() else limits.longest, left) {
    found.extend(all_cuts(left - length, cut + [length], limits))
  }

  found
}

fn rank_of(cut: Cut, per_input: Int) -> (Int, Int) {
  (samples.pool_sizes_of(cut).sum(strings => strings.ceil_div(per_input)), cut.size)
}

test "a face gets the first of the cuts that trying every way finds" {
  var rng = random.new(1), whole = 0, limited = 0
  for round in 0..300 {
    (size, shortest, usual) = (rng.between(1, 40), rng.between(2, 4), rng.between(1, 5))
    rooms =
      List.filled_by(rng.between(1, 4), _ => if round % 2 == 0 { usual } else { rng.below(6) })
    limits = samples.with_rooms(shortest, shortest + rng.below(8), rooms)
    fitting =
      all_cuts(size, [], limits).filter(cut => limits.rooms.can_hold(samples.pool_sizes_of(cut)))
    ranks = fitting.map(cut => rank_of(cut, limits.rooms.roomiest)).sorted()

    listed = of_face(size, limits)
    expect listed.all(cut => fitting.has(cut)) and Set.of(listed).size == listed.size
    expect listed.map(cut => rank_of(cut, limits.rooms.roomiest)) == ranks.first_items(max_cuts)
    if fitting.size > max_cuts { limited += 1 } else if fitting.size > 1 { whole += 1 }
  }

  expect whole > 50 and limited > 10
}

test "faces change their lengths together to share inputs" {
  faces: List<List<Offer>> = [
    [Offer { cut: [6, 4], cost: 50 }, Offer { cut: [5, 5], cost: 40 }],
    [Offer { cut: [6], cost: 30 }, Offer { cut: [3, 3], cost: 31 }],
    [Offer { cut: [4, 4], cost: 40 }, Offer { cut: [5, 3], cost: 35 }],
  ]
  expect cheapest(faces, samples.limits(3, 6, 3, 3), :across_faces) == [1, 0, 1]
  expect cheapest(faces, samples.limits(3, 6, 2, 3), :across_faces) == [1, 1, 1]
  expect cheapest(faces, samples.limits(3, 6, 1, 3), :across_faces) is none
}

type Few = Int where 1 <= it <= 3
type Offers = List<([Few; 2], u8)> where it.size <= 4

// Tries every choice of one offer for each face. `can_hold` is given the sizes of a choice's pools.
fn expect_cheapest(
  drawn: [Offers; 3],
  limits: Limits,
  sharing: Sharing,
  can_hold: fn([Int]) -> Bool,
) {
  faces = drawn.map(offers => offers.map(((cut, cost)) => Offer {
    cut: [cut[0], cut[1]],
    cost: Meters(cost),
  }))

  var fitting = Map<List<Int>, Meters>()
  for a, first in faces[0] {
    for b, second in faces[1] {
      for c, third in faces[2] {
        pool_sizes = match sharing {
          :within_faces =>
            [first, second, third].flat_map(offer => samples.pool_sizes_of(offer.cut))
          :across_faces => samples.pool_sizes_of(first.cut + second.cut + third.cut)
        }

        if can_hold(pool_sizes) { fitting[[a, b, c]] = first.cost + second.cost + third.cost }
      }
    }
  }

  expect cheapest(faces, limits, sharing).map(choices => fitting[choices]) == fitting.values().min()
}

test "the cheapest choice is the one that trying them all finds" (
  drawn: [Offers; 3],
  input_count: Few,
  per_input: Few,
  sharing: Sharing,
) {
  expect_cheapest(drawn, samples.limits(1, 3, input_count + 1, per_input), sharing, pool_sizes => {
    pool_sizes.sum(strings => strings.ceil_div(per_input)) <= input_count + 1
  })
}

test "the cheapest choice for unequal inputs is the one that trying them all finds" (
  drawn: [Offers; 3],
  drawn_rooms: [Few; 4],
  sharing: Sharing,
) {
  rooms = drawn_rooms.map(room => Int(room))
  expect_cheapest(drawn, samples.with_rooms(1, 3, rooms), sharing, pool_sizes => {
    samples.fewest_to_hold(pool_sizes, rooms) is not none
  })
}
