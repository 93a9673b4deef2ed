// An independent solver for problems with two states, where a belief is one number. It does value
// iteration on an even grid of beliefs, and so checks long horizons that a tree of histories can't.
import ./plain { Problem, Range }

const cells = 100
const sweeps = 200

// Brackets the best value at the start. Straight lines between grid points can only overestimate a
// convex function, and the lines of actual plans can only underestimate it.
pub fn best_value(problem: Problem) -> Range {
  require problem.start.size == 2

  extreme = 10.0 / (1.0 - problem.discount)
  var heights = List.filled(cells + 1, extreme), lines = List.filled(cells + 1, [-extreme; 2])
  for _ in 0..sweeps {
    for point in 0..=cells {
      belief = [1.0 - F64(point) / F64(cells), F64(point) / F64(cells)]
      var height = -F64.infinity()
      for action, rewards in problem.rewards {
        var line = [rewards[0], rewards[1]], total = dot(belief, rewards)
        for observation in 0..problem.observation_count() {
          (chance, next) = problem.bayes(belief, action, observation) else (0.0, belief.list())
          total += problem.discount * chance * interpolate(heights, next)
          sequel = lines[nearest(next)]
          for state in 0..2 {
            for to, step in problem.transitions[action][state] {
              hint = problem.hints[action][to][observation]
              line[state] += problem.discount * step * hint * sequel[to]
            }
          }
        }

        height = max(height, total)
        if dot(belief, line) > dot(belief, lines[point]) { lines[point] = line }
      }

      heights[point] = height
    }
  }

  Range {
    low: dot(problem.start, lines[nearest(problem.start)]),
    high: interpolate(heights, problem.start),
  }
}

fn dot(belief: [F64], values: [F64]) -> F64 { belief[0] * values[0] + belief[1] * values[1] }

fn nearest(belief: [F64]) -> Int { Int((belief[1] * F64(cells)).round()) }

fn interpolate(heights: [F64], belief: [F64]) -> F64 {
  position = belief[1] * F64(cells)
  left = min(Int(position), cells - 1)
  heights[left] + (position - F64(left)) * (heights[left + 1] - heights[left])
}
