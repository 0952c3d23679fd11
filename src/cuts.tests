import ./samples

test "a face's cuts are listed, with those that take fewer inputs first" {
  expect of_face(12, samples.limits(3, 6))
    == [[6, 6], [3, 3, 3, 3], [4, 4, 4], [6, 3, 3], [5, 4, 3]]
  expect of_face(12, samples.limits(3, 6, inputs: 1, strings_per_input: 3)) == [[4, 4, 4], [6, 6]]
  expect of_face(7, samples.limits(4, 6)).is_empty()
}

test "a large face's cuts are limited" {
  expect of_face(60, samples.limits(6, 11)).size == max_cuts
  expect of_face(each(250, 10_000), samples.limits(6, 11, inputs: 5000)).is_empty()
}

test "faces change their lengths together to share inputs" {
  faces: List<List<Offer>> = [
    [Offer { cut: [6, 4], cost: 50 }, Offer { cut: [5, 5], cost: 40 }],
    [Offer { cut: [6], cost: 30 }, Offer { cut: [3, 3], cost: 31 }],
    [Offer { cut: [4, 4], cost: 40 }, Offer { cut: [5, 3], cost: 35 }],
  ]
  expect cheapest(faces, samples.limits(3, 6, 3, 3), :across_faces) == [1, 0, 1]
  expect cheapest(faces, samples.limits(3, 6, 2, 3), :across_faces) == [1, 1, 1]
  expect cheapest(faces, samples.limits(3, 6, 1, 3), :across_faces) is none
}

type Few = Int where 1 <= it <= 3
type Offers = List<([Few; 2], u8)> where it.size <= 4

fn inputs_for(lengths: [Int], per_input: Int) -> Int {
  [1, 2, 3].sum(length => lengths.count(other => other == length).ceil_div(per_input))
}

test "the cheapest choice is the one that trying them all finds" (
  drawn: [Offers; 3],
  input_count: Few,
  per_input: Few,
  sharing: Sharing,
) {
  faces = drawn.map(offers => offers.map(((cut, cost)) => Offer {
    cut: [cut[0], cut[1]],
    cost: Meters(cost),
  }))

  var fitting = Map<List<Int>, Meters>()
  for a, first in faces[0] {
    for b, second in faces[1] {
      for c, third in faces[2] {
        needed = match sharing {
          :within_faces => [first, second, third].sum(offer => inputs_for(offer.cut, per_input))
          :across_faces => inputs_for(first.cut + second.cut + third.cut, per_input)
        }

        if needed <= input_count + 1 { fitting[[a, b, c]] = first.cost + second.cost + third.cost }
      }
    }
  }

  chosen = cheapest(faces, samples.limits(1, 3, input_count + 1, per_input), sharing)
  expect chosen.map(choices => fitting[choices]) == fitting.values().min()
}

test "a face's cuts suit each input's room" {
  expect of_face(10, samples.with_rooms(1, 3, [3, 1])) == [[3, 3, 3, 1]]
}

test "the cheapest choice for unequal inputs is the one that trying them all finds" (
  drawn: [Offers; 3],
  drawn_rooms: [Few; 4],
  sharing: Sharing,
) {
  rooms = drawn_rooms.map(room => Int(room))
  faces = drawn.map(offers => offers.map(((cut, cost)) => Offer {
    cut: [cut[0], cut[1]],
    cost: Meters(cost),
  }))

  var fitting = Map<List<Int>, Meters>()
  for a, first in faces[0] {
    for b, second in faces[1] {
      for c, third in faces[2] {
        pools = match sharing {
          :within_faces => [first, second, third].flat_map(offer => samples.pools_of(offer.cut))
          :across_faces => samples.pools_of(first.cut + second.cut + third.cut)
        }

        if samples.fewest_to_hold(pools, rooms) is not none {
          fitting[[a, b, c]] = first.cost + second.cost + third.cost
        }
      }
    }
  }

  chosen = cheapest(faces, samples.with_rooms(1, 3, rooms), sharing)
  expect chosen.map(choices => fitting[choices]) == fitting.values().min()
}
