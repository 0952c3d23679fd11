import random
import ./chains { lengths_of }
import ./demand { Sharing }
import ./roof { Meters, PanelIndex }
import ./samples

fn in_order(chains: [Chain]) -> List<Chain> { chains.map(chain => chain.sorted()).sorted() }

test "the weight decides between shade and cable" {
  layout = samples.grid_roof([[0, 50, 0, 50]])
  sharing = each(Sharing.all)
  start: List<Chain> = [[0, 3], [1, 2]]
  expect in_order(improved(Problem(layout, samples.limits(2, 2), sharing, 1), start))
    == [[0, 2], [1, 3]]
  expect in_order(improved(Problem(layout, samples.limits(2, 2), sharing, 0), start))
    == [[0, 1], [2, 3]]
}

test "lengths change to suit the shade only if there are inputs for them" {
  layout = samples.grid_roof([[60, 60, 0, 0, 0, 0]], columns: 6)
  sharing = each(Sharing.all)
  start: List<Chain> = [[0, 1, 2], [3, 4, 5]]
  expect in_order(improved(Problem(layout, samples.limits(2, 4, inputs: 2), sharing, 1), start))
    == [[0, 1], [2, 3, 4, 5]]
  expect in_order(improved(Problem(layout, samples.limits(2, 4, inputs: 1), sharing, 1), start))
    == start
}

test "a face only counts on another's input if they may share" {
  layout = samples.grid_roof([[0, 0, 0, 40, 40], [5, 5]], columns: 5)
  limits = samples.limits(2, 5, inputs: 2)
  start: List<Chain> = [[0, 1, 2, 3, 4], [5, 6]]
  expect in_order(improved(Problem(layout, limits, :across_faces, 1), start))
    == [[0, 1, 2], [3, 4], [5, 6]]
  expect in_order(improved(Problem(layout, limits, :within_faces, 1), start)) == start
}

// Tries panel `next`, and each after it, at every place in every chain.
fn least_cost(problem: Problem, edit chains: List<Chain>, next: PanelIndex) -> Meters? {
  Problem { layout, limits, .. } = problem
  inverter = limits.equipment.inverter
  if next == layout.panels.size {
    var needed = 0
    for length in limits.shortest..=limits.longest {
      needed += chains.count(chain => chain.size == length).ceil_div(inverter.strings_per_input)
    }

    if needed > inverter.inputs or chains.any(chain => chain.size < limits.shortest) { return none }
    return problem.cost(chains)
  }

  var costs = List<Meters?>()
  for index in 0..chains.size {
    if chains[index].size == limits.longest { continue }
    for place in 0..=chains[index].size {
      chains[index].insert(place, next)
      costs.push(least_cost(problem, edit chains, next + 1))
      _ = chains[index].remove(place)
    }
  }

  chains.push([next])
  costs.push(least_cost(problem, edit chains, next + 1))
  _ = chains.pop()
  costs.filter_map(found => found).min()
}

test "a small roof gets the best plan that there is" {
  var rng = random.new(each(0..20))
  layout = samples.grid_roof([List.filled_by(8, _ => roof.Shade(rng.below(60)))])
  limits = samples.limits(2, rng.between(4, 8), inputs: rng.between(1, 3))
  var chains = List<Chain>()
  problem = Problem(layout, limits, each(Sharing.all), 0.1)
  found = improved(problem, [[0, 1, 2, 3], [4, 5, 6, 7]])
  expect least_cost(problem, edit chains, 0) == problem.cost(found)
}

test "lengths change to suit the shade only if each input has the room" {
  layout = samples.grid_roof([[60, 60, 30, 30, 0, 0, 0, 9, 9, 9]], columns: 10)
  sharing = each(Sharing.all)
  start: List<Chain> = [[0], [1, 2, 3], [4, 5, 6], [7, 8, 9]]
  expect lengths_of(improved(Problem(layout, samples.with_rooms(1, 3, [3, 2]), sharing, 1), start))
    == [2, 2, 3, 3]
  expect lengths_of(improved(Problem(layout, samples.with_rooms(1, 3, [3, 1]), sharing, 1), start))
    == [1, 3, 3, 3]
}
