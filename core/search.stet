// Explores the beliefs that can be reached from a root belief, and tightens both bounds at them.
// This is heuristic search value iteration (Smith and Simmons, 2005).

import ./dynamics { Dynamics }
import ./lower { LowerBound }
import ./odds { Distribution }
import ./sweeps { Effort, SweepLimit, bracket }
import ./trial { Trial, long_trial }
import ./upper { UpperBound }

// The starting bounds are worked out to within this part of the target gap.
const sweep_aim = 0.1

pub type Gap = F64 where it >= 0.0

pub type StopReason =
  | reached_target
  | out_of_budget
  // What's left of the gap is too small for floats to close.
  | out_of_precision

pub data Bounds {
  lower: LowerBound,
  upper: UpperBound,
  // Where the search had got to, for the next call at the same root.
  unfinished: Trial? = none,
}

pub data Outcome { bounds: Frozen<Bounds>, backups: Size, stop_reason: StopReason }

// Works out the starting bounds, and tightens them from the starting belief.
pub fn run(
  dynamics: Dynamics,
  max_backups: Size,
  target_gap: Gap,
  max_sweeps: SweepLimit,
) -> Outcome {
  claim terminates
  claim Bounds.back_up.calls.size <= max_backups
  claim result.backups == Bounds.back_up.calls.size
  claim LowerBound.improve.calls.size == result.backups
  claim UpperBound.improve.calls.size == result.backups
  claim LowerBound.new.calls.size == 1 and UpperBound.new.calls.size == 1
  claim before bracket(_, _, allowed, _) { allowed.max_sweeps == max_sweeps }
  claim if result.stop_reason == :out_of_budget { result.backups == max_backups }
  claim if result.stop_reason == :out_of_precision { last Bounds.back_up returned false }
  claim (result.stop_reason == :reached_target) == (result.bounds.gap(dynamics.start) <= target_gap)

  effort = Effort { tolerance: sweep_aim * target_gap, max_sweeps }
  bounds = Bounds { lower: LowerBound(dynamics, effort), upper: UpperBound(dynamics, effort) }
  tighten(Frozen.of(bounds), dynamics, dynamics.start, max_backups, target_gap)
}

// Narrows the gap at `root`. If a policy shares the bounds, the first backup copies them.
pub fn tighten(
  take bounds: Frozen<Bounds>,
  dynamics: Dynamics,
  root: Distribution,
  max_backups: Size,
  target_gap: Gap,
) -> Outcome {
  claim terminates
  claim result.backups <= max_backups and result.backups == Bounds.back_up.calls.size
  claim LowerBound.improve.calls.size == result.backups
  claim UpperBound.improve.calls.size == result.backups
  claim if result.backups == 0 { identical(result.bounds, old bounds) }
  claim if (old bounds).gap(root) <= target_gap { result.backups == 0 }
  claim if result.stop_reason == :out_of_budget { result.backups == max_backups }
  claim if result.stop_reason == :out_of_precision { last Bounds.back_up returned false }
  claim (result.stop_reason == :reached_target) == (result.bounds.gap(root) <= target_gap)

  var backups = 0, is_stuck = false
  loop {
    decreases max_backups - backups

    if bounds.gap(root) <= target_gap {
      return Outcome { bounds, backups, stop_reason: :reached_target }
    }

    if is_stuck {
      return Outcome { bounds, backups, stop_reason: :out_of_precision }
    }

    if backups == max_backups {
      return Outcome { bounds, backups, stop_reason: :out_of_budget }
    }

    budget = max_backups - backups
    progress = bounds.edit_value(own => own.run_trial(dynamics, root, budget, target_gap))
    backups += progress.backups
    is_stuck = progress.is_stuck
  }
}

data Progress { backups: Size, is_stuck: Bool }

// Makes the backups of one trial, or as many of them as the budget allows.
fn Bounds.run_trial(
  edit self,
  dynamics: Dynamics,
  root: Distribution,
  budget: Size,
  target_gap: Gap,
) -> Progress {
  require budget >= 1

  claim terminates
  claim 1 <= result.backups <= budget and result.backups == Bounds.back_up.calls.size
  claim LowerBound.improve.calls.size == result.backups
  claim UpperBound.improve.calls.size == result.backups
  claim if result.is_stuck { last Bounds.back_up returned false }

  if @unfinished is some(earlier) and not earlier.is_from(root) { @unfinished = none }

  var trial = @unfinished.take() else Trial(self, root, target_gap), backups = 0
  loop {
    decreases budget - backups

    belief = trial.next(self, dynamics)
    if @back_up(dynamics, belief, trial.lap()) { trial.has_improved = true }
    backups += 1
    if trial.is_over() or backups == budget { break }
  }

  is_stuck = trial.was_futile(target_gap)
  @unfinished = if trial.is_over() { trial.sequel(self, root, target_gap) } else { trial }
  Progress { backups, is_stuck }
}

pub fn Bounds.gap(self, belief: Distribution) -> F64 { @upper.at(belief) - @lower.at(belief) }

// This is the step that the budget counts. Returns whether it tightened either bound at the belief.
// `lap` is empty, or has the beliefs that led here and then this one.
fn Bounds.back_up(
  edit self,
  dynamics: Dynamics,
  belief: Distribution,
  lap: [Distribution],
) -> Bool {
  // Where nothing changes, looking one step ahead only shrinks a bound's error by the discount.
  // These two look to the end at once. They cost more, so they're kept for long trials.
  has_leapt = lap.size >= long_trial and @lower.improve_by_repeating(dynamics, belief)
  has_dropped = @upper.improve_by_circle(dynamics, lap)

  prospects = dynamics.prospects(belief)
  has_risen = @lower.improve(dynamics, belief, prospects)
  has_fallen = @upper.improve(belief, prospects)
  has_leapt or has_dropped or has_risen or has_fallen
}
