// Explores the beliefs that can be reached from a root belief, and tightens both bounds at them.
// This is heuristic search value iteration (Smith and Simmons, 2005).

import ./dynamics { Dynamics }
import ./lower { LowerBound }
import ./odds { Distribution }
import ./ranking { first_highest }
import ./sweeps { Effort, SweepLimit, bracket }
import ./upper { UpperBound }

// Each trial goes deep enough to leave this part of the gap. Aiming for the target at once would
// spend a small budget on beliefs that are too far off to matter yet.
const trial_aim = 0.95

// The starting bounds are worked out to within this part of the target gap.
const sweep_aim = 0.1

pub type Gap = F64 where it >= 0.0

pub type StopReason =
  | reached_target
  | out_of_budget
  // What's left of the gap is too small for floats to close.
  | out_of_precision

pub data Bounds { lower: LowerBound, upper: UpperBound }

pub data Outcome { bounds: Frozen<Bounds>, backups: Size, stop_reason: StopReason }

// Works out the starting bounds, and tightens them from the starting belief.
pub fn run(
  dynamics: Dynamics,
  max_backups: Size,
  target_gap: Gap,
  max_sweeps: SweepLimit,
) -> Outcome {
  claim terminates
  claim Bounds.back_up.calls.size <= max_backups
  claim result.backups == Bounds.back_up.calls.size
  claim LowerBound.improve.calls.size == result.backups
  claim UpperBound.improve.calls.size == result.backups
  claim LowerBound.new.calls.size == 1 and UpperBound.new.calls.size == 1
  claim before bracket(_, _, allowed, _) { allowed.max_sweeps == max_sweeps }
  claim if result.stop_reason == :out_of_budget { result.backups == max_backups }
  claim if result.stop_reason == :out_of_precision { last Bounds.back_up returned false }
  claim (result.stop_reason == :reached_target) == (result.bounds.gap(dynamics.start) <= target_gap)

  effort = Effort { tolerance: sweep_aim * target_gap, max_sweeps }
  bounds = Bounds { lower: LowerBound(dynamics, effort), upper: UpperBound(dynamics, effort) }
  tighten(Frozen.of(bounds), dynamics, dynamics.start, max_backups, target_gap)
}

// Narrows the gap at `root`. If a policy shares the bounds, the first backup copies them.
pub fn tighten(
  take bounds: Frozen<Bounds>,
  dynamics: Dynamics,
  root: Distribution,
  max_backups: Size,
  target_gap: Gap,
) -> Outcome {
  claim terminates
  claim result.backups <= max_backups and result.backups == Bounds.back_up.calls.size
  claim LowerBound.improve.calls.size == result.backups
  claim UpperBound.improve.calls.size == result.backups
  claim if result.backups == 0 { identical(result.bounds, old bounds) }
  claim if (old bounds).gap(root) <= target_gap { result.backups == 0 }
  claim if result.stop_reason == :out_of_budget { result.backups == max_backups }
  claim if result.stop_reason == :out_of_precision { last Bounds.back_up returned false }
  claim (result.stop_reason == :reached_target) == (result.bounds.gap(root) <= target_gap)

  var backups = 0, is_improving = true
  loop {
    decreases max_backups - backups

    gap = bounds.gap(root)
    if gap <= target_gap {
      return Outcome { bounds, backups, stop_reason: :reached_target }
    }

    if backups == max_backups {
      return Outcome { bounds, backups, stop_reason: :out_of_budget }
    }

    // Nothing here is random, so a trial that changed nothing would only be repeated.
    if not is_improving {
      return Outcome { bounds, backups, stop_reason: :out_of_precision }
    }

    path = bounds.explore(dynamics, root, max(trial_aim * gap, target_gap), max_backups - backups)
    is_improving = false
    for belief in reverse path {
      if bounds.edit_value(own => own.back_up(dynamics, belief)) { is_improving = true }
      backups += 1
    }
  }
}

fn Bounds.gap(self, belief: Distribution) -> F64 { @upper.at(belief) - @lower.at(belief) }

// Returns a path of beliefs from the root. It follows the most promising action and then the
// observation that adds most to the gap, until what's left couldn't keep the root's gap above
// `aim`.
fn Bounds.explore(
  self,
  dynamics: Dynamics,
  root: Distribution,
  aim: F64,
  max_size: Size,
) -> List<Distribution> {
  require max_size >= 1

  claim 1 <= result.size <= max_size

  var path: List<Distribution> = [root], allowed_gap = aim
  while path.size < max_size {
    allowed_gap /= dynamics.discount
    prospects = dynamics.prospects(path[path.size - 1])
    branches = prospects[first_highest(@upper.of_actions(prospects))].branches
    excesses = branches.map(branch => branch.probability * (@gap(branch.belief) - allowed_gap))
    widest = first_highest(excesses)
    if excesses[widest] <= 0.0 { break }
    path.push(branches[widest].belief)
  }

  path
}

// This is the step that the budget counts. Returns whether it tightened either bound.
fn Bounds.back_up(edit self, dynamics: Dynamics, belief: Distribution) -> Bool {
  prospects = dynamics.prospects(belief)
  has_risen = @lower.improve(dynamics, belief, prospects)
  has_fallen = @upper.improve(belief, prospects)
  has_risen or has_fallen
}
