// Tries other lengths for each face's strings. With no input to spare, those can be out of reach of
// the annealer's steps, since many strings would have to change at once.
import parallel
import ./annealing
import ./chains { Chain, cut_up, lengths_of }
import ./cuts { Offer }
import ./problem { Problem }
import ./route

// A face's steps are divided into at least this many parts, so that no one core gets most of them.
const fewest_parts = 4

// Anneals each face briefly with each of its cuts, and returns the cheapest results that fit the
// inverter together, if any were found. It takes at most `roof_steps` in all.
pub fn with_best_lengths(problem: Problem, start: [Chain], roof_steps: Int) -> List<Chain>? {
  Problem { layout, limits, sharing, .. } = problem

  // With an input for every string that there could be, nothing holds the lengths back.
  if layout.panels.size / limits.shortest <= limits.rooms.usable() { return none }

  var faces = List<List<List<Chain>>>()
  for _, chains in start.group_by(chain => layout.panels[chain[0]].face) {
    panels = chains.flat_map(chain => chain)
    ways = cuts.of_face(panels.size, limits)
    if ways.size < 2 {
      faces.push([chains])
      continue
    }

    steps = roof_steps * panels.size / layout.panels.size / max(ways.size, fewest_parts)
    tried = parallel.map(ways, cut => {
      pieces = cut_up(panels, cut).map(chain => route.shortened(layout, chain))
      annealing.run(problem, pieces, :fixed, steps, seed: 0)
    })

    faces.push([chains] + tried)
  }

  offers = faces.map(ways => ways.map(chains => Offer {
    cut: lengths_of(chains),
    cost: problem.cost(chains),
  }))

  var chosen = List<Chain>()
  for face, choice in try cuts.cheapest(offers, limits, sharing) {
    chosen.extend(faces[face][choice])
  }

  chosen
}
