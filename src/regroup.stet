// Regroups panels by shade and distance. It surveys each face's lengths, anneals the whole roof a
// few times, and keeps the best.
import parallel
import ./annealing
import ./chains { Chain }
import ./problem { Problem }
import ./route
import ./survey

// The attempts have fixed seeds and lengths, so a job gets the same plan on any machine.
const attempts = 4
pub const default_steps_per_panel = 500

// A step's work grows with the square of a string's length, so longer strings than this, which real
// equipment hardly allows, get fewer steps.
const usual_longest = 24

// Returns chains that cost no more than `start`, which has to keep the rules, and fit the inverter
// with no more than the problem's sharing.
pub fn improved(
  problem: Problem,
  start: [Chain],
  steps_per_panel: Int = default_steps_per_panel,
) -> List<Chain> {
  layout = problem.layout
  longest = start.map(chain => chain.size).max() else return []
  tidied = start.map(chain => route.shortened(layout, chain))
  steps =
    layout.panels.size * steps_per_panel * usual_longest.pow(2) / max(longest, usual_longest).pow(2)
  surveyed = survey.with_best_lengths(problem, tidied, steps) else tidied

  annealed = parallel.filled_by(attempts, seed => {
    // The survey's costs are rough, so one attempt doesn't rely on it.
    annealing.run(problem, if seed == 0 { tidied } else { surveyed }, :free, steps, seed)
  })

  candidates = [tidied, surveyed] + annealed
  candidates.min_by(chains => problem.cost(chains)) else panic("the start is a candidate")
}
