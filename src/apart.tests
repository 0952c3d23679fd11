import ./old_plan
import ./samples { shed }

test "more strings can take fewer inputs" {
  expect fewest_loads(9, samples.limits(3, 5, strings_per_input: 3))
    == [Load { strings: 3, length: 3 }]
  expect fewest_loads(9, samples.limits(3, 5, strings_per_input: 2))
    == [Load { strings: 1, length: 5 }, Load { strings: 1, length: 4 }]
}

test "a face with no panels takes no input" {
  var work = shed()
  work.roof.faces.push(work.roof.faces[0])
  expect fewest_inputs(old_plan.make(work)) == 2
}

// Tries every way to cut what's left into strings, and returns none if there's no way.
fn fewest_by_trying(left: Int, chosen: [Int], limits: Limits) -> Int? {
  per_input = limits.equipment.inverter.strings_per_input
  if left == 0 {
    return chosen.group_by(length => length).values().sum(equal => equal.size.ceil_div(per_input))
  }

  var counts = List<Int>()
  for length in limits.shortest..=min(chosen.last() else limits.longest, left) {
    counts.push(fewest_by_trying(left - length, chosen + [length], limits) else continue)
  }

  counts.min()
}

test "a face takes as few inputs as trying every cut finds" {
  (shortest, per_input) = (each(2..7), each(1, 2, 3, 5, 1_000_000))
  limits = samples.limits(shortest, shortest + each(0..5), strings_per_input: per_input)
  for size in 0..=40 {
    found = fewest_loads(size, limits)
    expect (size, found.map(loads => Int(loads.size))) == (size, fewest_by_trying(size, [], limits))
    loads = found else continue
    expect loads.sum(load => load.strings * load.length) == size
    expect loads.all(load => limits.allows(load.length) and 1 <= load.strings <= per_input)
  }
}
