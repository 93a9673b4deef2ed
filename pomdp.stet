// Computes a policy for a repeating decision whose true state is hidden. Such a decision is known
// as a partially observable Markov decision process, or POMDP.

pub module

import ./available
import ./core/bounds
import ./core/lower { LowerBound }
import ./core/odds { Distribution, is_well_formed }
import ./core/rounding { uncrossed }
import ./core/search
import ./core/sweeps
import ./core/upper { UpperBound }
import ./model
import ./policy
import ./saving
import ./updater

pub type Model<State, Action, Observation> = model.Model<State, Action, Observation>
pub type ModelError = model.ModelError
pub type Part = model.Part
pub type Place = model.Place
pub type Cell = model.Cell
pub type OddsError = odds.OddsError

pub type Updater<State, Action, Observation> = updater.Updater<State, Action, Observation>
pub type UpdateError = updater.UpdateError

pub type Policy<State, Action, Observation> = policy.Policy<State, Action, Observation>
pub type ActionBounds<Action> = policy.ActionBounds<Action>
pub type AvailableError = available.AvailableError

pub type LoadError = saving.LoadError
pub type Difference = saving.Difference

pub type Gap = bounds.Gap
pub type SweepLimit = sweeps.SweepLimit
pub type StopReason = search.StopReason

pub data Solution<State: Key + Copy + Owned + Shown, Action: Key + Copy + Owned + Shown, Observation: Key + Copy + Owned + Shown> {
  policy: Policy<State, Action, Observation>,
  // This is at the belief that was searched from, which for `solve` is the starting belief.
  updater: Updater<State, Action, Observation>,
  // From that belief, the policy earns at least `lower` on average, and no policy earns more
  // than `upper`.
  lower: F64,
  upper: F64,
  // `upper` minus `lower`, which is the most that a better policy could gain.
  gap: F64,
  backups: Size,
  stop_reason: StopReason,
}

// Tightens the bounds until the gap at the starting belief is at most `target_gap`, or until it has
// made `max_backups` backups. A backup updates both bounds at one belief.
//
// Each starting bound comes from at most `max_sweeps` passes over the model, which aren't backups.
// With fewer passes the bounds are still right, but may start further apart.
pub fn solve<State: Key + Copy + Owned + Shown, Action: Key + Copy + Owned + Shown, Observation: Key + Copy + Owned + Shown>(
  model: Model<State, Action, Observation>,
  max_backups: Size,
  target_gap: Gap = 0.001,
  max_sweeps: SweepLimit = 1000,
) -> Solution<State, Action, Observation> {
  claim search.run.calls.size == 1
  claim before search.run(_, budget, target, sweep_limit) {
    budget == max_backups and identical(target, target_gap) and sweep_limit == max_sweeps
  }

  // These count the steps that tighten a bound, wherever they're called from.
  claim LowerBound.improve.calls.size == result.backups
  claim UpperBound.improve.calls.size == result.backups
  claim result.backups <= max_backups
  claim if result.stop_reason == :out_of_budget { result.backups == max_backups }
  claim not result.upper < result.lower and identical(result.gap, result.upper - result.lower)
  claim if result.stop_reason == :reached_target { not result.gap > target_gap }
  claim if result.gap <= target_gap { result.stop_reason == :reached_target }

  // The report is for the start.
  claim result.is_for(model.dynamics.start) and identical(result.policy.model, model)

  outcome = search.run(model.dynamics.value, max_backups, target_gap, max_sweeps)
  spec (bounds, root) = (outcome.search.bounds, model.dynamics.start)
  proof uncrossing_keeps_verdict(bounds.upper.at(root), bounds.lower.at(root), target_gap)
  report(model, model.dynamics.start, outcome)
}

// Goes on from a policy's bounds, until the gap at `belief` is at most `target_gap`, or until this
// call has made `max_backups` backups. It makes no sweeps, and the given policy stays as it was.
//
// With no belief, it searches from the starting belief of the model that the policy was solved or
// loaded with, whatever belief an earlier call was given.
pub fn resume<State: Key + Copy + Owned + Shown, Action: Key + Copy + Owned + Shown, Observation: Key + Copy + Owned + Shown>(
  policy: Policy<State, Action, Observation>,
  max_backups: Size,
  target_gap: Gap = 0.001,
  belief: [(State, F64)]? = none,
) -> Solution<State, Action, Observation> fails OddsError {
  claim if succeeds { search.tighten.calls.size == 1 }
  claim before search.tighten(begun, _, _, budget, target) {
    identical(begun, policy.search) and budget == max_backups and identical(target, target_gap)
  }

  claim sweeps.bracket never called
  claim if succeeds {
    LowerBound.improve.calls.size == result.backups
      and UpperBound.improve.calls.size == result.backups
      and result.backups <= max_backups
  }

  // A belief is refused just as the policy refuses it.
  spec states = policy.model.states
  spec is_belief = if belief is some(odds) { is_well_formed(odds, states.items) }
  claim if succeeds { is_belief }
  claim if is_belief { succeeds or fails OddsError.bad_total(_) }
  claim if belief is none { succeeds }

  // The next call has the same starting belief, and with no backups it has the same bounds.
  claim if succeeds { identical(result.policy.model, policy.model) }
  claim if succeeds and result.backups == 0 { identical(result.policy.search, policy.search) }

  claim if succeeds {
    not result.upper < result.lower and identical(result.gap, result.upper - result.lower)
  }

  claim if succeeds and result.stop_reason == :out_of_budget { result.backups == max_backups }
  claim if succeeds and result.stop_reason == :reached_target { not result.gap > target_gap }
  claim if succeeds and result.gap <= target_gap { result.stop_reason == :reached_target }

  // The report is for the given belief, or else for the start.
  claim if succeeds and belief is some(odds) { result.is_for(states.distribution(odds)) }
  claim if succeeds and belief is none { result.is_for(policy.model.dynamics.start) }

  model = policy.model
  root = if belief is some(odds) { model.states.distribution(odds) } else { model.dynamics.start }
  outcome = search.tighten(policy.search, model.dynamics.value, root, max_backups, target_gap)
  spec bounds = outcome.search.bounds
  proof uncrossing_keeps_verdict(bounds.upper.at(root), bounds.lower.at(root), target_gap)
  report(model, root, outcome)
}

// The bounds that are reported are the policy's own at this belief, and the updater begins there.
spec fn Solution.is_for(self, root: Distribution) -> Bool {
  identical(@lower, @policy.search.bounds.lower.at(root))
    and identical(@upper, max(@policy.search.bounds.upper.at(root), @lower))
    and identical(@updater, Updater.at(@policy.model, root))
}

// Returns the solution that a search from `root` has left.
fn report<State: Key + Copy + Owned + Shown, Action: Key + Copy + Owned + Shown, Observation: Key + Copy + Owned + Shown>(
  model: Model<State, Action, Observation>,
  root: Distribution,
  take outcome: search.Outcome,
) -> Solution<State, Action, Observation> {
  policy = Policy(model, take outcome.search)
  lower = policy.search.bounds.lower.at(root)
  upper = uncrossed(policy.search.bounds.upper.at(root), lower, policy.max_rounding)
  Solution {
    policy,
    updater: Updater.at(model, root),
    lower,
    upper,
    gap: upper - lower,
    backups: outcome.backups,
    stop_reason: outcome.stop_reason,
  }
}

// The search compares the target with the gap before it's uncrossed, and it's reported after.
proof fn uncrossing_keeps_verdict(upper: F64, lower: F64, target: Gap) {
  claim if upper - lower <= target { not max(upper, lower) - lower > target }
  claim if max(upper, lower) - lower <= target { upper - lower <= target }
}
