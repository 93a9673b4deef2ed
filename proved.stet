// A rule that compares two calls. This file is only here for its proof.
import ./core/ranking { is_first_highest }
import ./policy { ActionBounds, Policy }

// The policy's action is the first of those with the highest lower bound, as it reports them.
pub fn choose_and_report(
  policy: Policy<Int, Int, Int>,
  belief: [(Int, F64)],
) -> (Int, List<ActionBounds<Int>>) {
  claim if succeeds { is_choice(result.0, result.1) }

  (policy.action(belief), policy.action_bounds(belief))
}

spec fn is_choice(action: Int, reported: [ActionBounds<Int>]) -> Bool {
  any position, chosen in reported {
    chosen.action == action and is_first_highest(reported.map(other => other.lower), position)
  }
}
