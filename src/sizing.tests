import random
import ./samples

test "uneven strings can save an input" {
  // Cut evenly, these would be 8, 10 + 10 and 12, which take three inputs.
  expect find([8, 20, 12], samples.limits(8, 12, inputs: 2)) == [[8], [12, 8], [12]]
}

test "more strings can save an input" {
  expect find([12, 0, 8], samples.limits(4, 12, 1, 5)) == [[4, 4, 4], [], [4, 4]]
}

test "giving up isn't reported as impossible" {
  expect find([8, 20, 12], samples.limits(8, 12, inputs: 2), budget: 1) fails NoFit.gave_up
  expect find([8, 9, 10], samples.limits(8, 12, inputs: 2)) fails NoFit.impossible
}

fn inputs_needed(lengths: [Int], per_input: Int) -> Int {
  Set.of(lengths).keys().sum(length => lengths.count(other => other == length).ceil_div(per_input))
}

// Tries every way to cut every face, and returns none if there's no way.
fn fewest_inputs(sizes: [Int], chosen: [Int], shortest: Int, longest: Int, per_input: Int) -> Int? {
  size = sizes.first() else return inputs_needed(chosen, per_input)
  if size == 0 {
    return fewest_inputs(sizes[1..], chosen, shortest, longest, per_input)
  }

  var counts = List<Int>()
  for length in shortest..=min(longest, size) {
    rest = [size - length] + sizes[1..]
    counts.push(fewest_inputs(rest, chosen + [length], shortest, longest, per_input) else continue)
  }

  counts.min()
}

test "lengths are found just when trying every way finds some" {
  var rng = random.new(1), tight_cases = 0
  for _ in 0..600 {
    sizes = List.filled_by(rng.between(1, 4), _ => Size(rng.below(13)))
    shortest = rng.between(2, 4)
    longest = shortest + rng.below(4)
    per_input = rng.between(1, 4)
    fewest = fewest_inputs(sizes.map(size => Int(size)), [], shortest, longest, per_input) else {
      expect find(sizes, samples.limits(shortest, longest)) fails NoFit.impossible
      continue
    }

    found = find(sizes, samples.limits(shortest, longest, max(fewest, 1), per_input))
    all_lengths = found.flat_map(lengths => lengths)
    for face, lengths in found { expect lengths.sum() == sizes[face] }
    expect all_lengths.all(length => shortest <= length <= longest)
    expect inputs_needed(all_lengths, per_input) == fewest
    if fewest > 1 {
      tight_cases += 1
      expect find(
        sizes,
        samples.limits(shortest, longest, fewest - 1, per_input),
      ) fails NoFit.impossible
    }
  }

  expect tight_cases > 100
}

test "lengths suit each input's own room" {
  expect find([4, 2, 4], samples.with_rooms(2, 4, [1, 2])) == [[4], [2], [4]]
  expect find([6], samples.with_rooms(2, 2, [2, 0])) fails NoFit.impossible
  expect find([2], samples.with_rooms(2, 2, [0, 0])) fails NoFit.impossible
}

fn can_hold(lengths: [Int], rooms: [Int]) -> Bool {
  samples.fewest_to_hold(samples.pool_sizes_of(lengths), rooms) is not none
}

// Tries every way to cut every face, with each one's strings from `longest` down.
fn can_fit(sizes: [Int], chosen: [Int], longest: Int, limits: Limits, rooms: [Int]) -> Bool {
  size = sizes.first() else return can_hold(chosen, rooms)
  if size == 0 {
    return can_fit(sizes[1..], chosen, limits.longest, limits, rooms)
  }

  for length in limits.shortest..=min(longest, size) {
    if can_fit([size - length] + sizes[1..], chosen + [length], length, limits, rooms) {
      return true
    }
  }

  false
}

test "lengths are found for unequal inputs just when trying every way finds some" {
  var rng = random.new(1), fitted = 0
  for _ in 0..600 {
    sizes = List.filled_by(rng.between(1, 4), _ => rng.between(2, 11))
    rooms = List.filled_by(rng.between(2, 4), _ => rng.below(5))
    limits = samples.with_rooms(2, rng.between(3, 5), rooms)
    is_possible = can_fit(sizes, [], limits.longest, limits, rooms)
    found = find(sizes.map(size => Size(size)), limits) catch e {
      expect e is :impossible and not is_possible
      continue
    }

    all_lengths = found.flat_map(lengths => lengths)
    expect found.map(lengths => lengths.sum()) == sizes
    expect all_lengths.all(length => limits.allows(length)) and can_hold(all_lengths, rooms)
    fitted += 1
  }

  expect 200 < fitted < 450
}
