// Explores the beliefs that can be reached from a root belief, and tightens both bounds at them.
// This is heuristic search value iteration (Smith and Simmons, 2005).
//
// This file runs one trial after another, and decides when a call stops. What a trial does is in
// trial.stet.

import ./bounds { Bounds, Gap }
import ./dynamics { Dynamics }
import ./lower { LowerBound }
import ./odds { Distribution }
import ./sweeps { Effort, SweepLimit, bracket }
import ./trial { Trial }
import ./upper { UpperBound }

// The starting bounds are worked out to within this part of the target gap.
const sweep_aim = 0.1

pub type StopReason =
  | reached_target
  | out_of_budget
  // What's left of the gap is too small for floats to close.
  | out_of_precision

// What the calls so far have found, which a policy keeps for the next. Copies share their tables.
pub data Search {
  bounds: Bounds,
  // Where the last call had got to, for the next at the same root.
  unfinished: Frozen<Trial>? = none,
}

pub data Outcome { search: Search, backups: Size, stop_reason: StopReason }

// Works out the starting bounds, and tightens them from the starting belief.
pub fn run(
  dynamics: Dynamics,
  max_backups: Size,
  target_gap: Gap,
  max_sweeps: SweepLimit,
) -> Outcome {
  claim terminates
  claim Bounds.back_up.calls.size <= max_backups
  claim result.backups == Bounds.back_up.calls.size
  claim LowerBound.improve.calls.size == result.backups
  claim UpperBound.improve.calls.size == result.backups
  claim LowerBound.new.calls.size == 1 and UpperBound.new.calls.size == 1
  claim before bracket(_, _, allowed, _) { allowed.max_sweeps == max_sweeps }
  claim if result.stop_reason == :out_of_budget { result.backups == max_backups }
  claim if result.stop_reason == :out_of_precision { last Bounds.back_up returned false }
  claim (result.stop_reason == :reached_target)
    == (result.search.bounds.gap(dynamics.start) <= target_gap)

  effort = Effort { tolerance: sweep_aim * target_gap, max_sweeps }
  search = Search { bounds: Bounds(dynamics, effort) }
  tighten(search, dynamics, dynamics.start, max_backups, target_gap)
}

// Narrows the gap at `root`. If a policy shares the bounds, the first backup copies them.
pub fn tighten(
  take search: Search,
  dynamics: Dynamics,
  root: Distribution,
  max_backups: Size,
  target_gap: Gap,
) -> Outcome {
  claim terminates
  claim result.backups <= max_backups and result.backups == Bounds.back_up.calls.size
  claim LowerBound.improve.calls.size == result.backups
  claim UpperBound.improve.calls.size == result.backups
  claim if result.backups == 0 { identical(result.search, old search) }
  claim if (old search).bounds.gap(root) <= target_gap { result.backups == 0 }
  claim if result.stop_reason == :out_of_budget { result.backups == max_backups }
  claim if result.stop_reason == :out_of_precision { last Bounds.back_up returned false }
  claim (result.stop_reason == :reached_target) == (result.search.bounds.gap(root) <= target_gap)

  var backups = 0, is_stuck = false
  loop {
    decreases max_backups - backups

    if search.bounds.gap(root) <= target_gap {
      return Outcome { search, backups, stop_reason: :reached_target }
    }

    if is_stuck {
      return Outcome { search, backups, stop_reason: :out_of_precision }
    }

    if backups == max_backups {
      return Outcome { search, backups, stop_reason: :out_of_budget }
    }

    progress = search.run_trial(dynamics, root, max_backups - backups, target_gap)
    backups += progress.backups
    is_stuck = progress.is_stuck
  }
}

data Progress { backups: Size, is_stuck: Bool }

// Makes the backups of one trial, or as many of them as what's left of the call's budget allows.
fn Search.run_trial(
  edit self,
  dynamics: Dynamics,
  root: Distribution,
  budget: Size,
  target_gap: Gap,
) -> Progress {
  require budget >= 1

  claim terminates
  claim 1 <= result.backups <= budget and result.backups == Bounds.back_up.calls.size
  claim LowerBound.improve.calls.size == result.backups
  claim UpperBound.improve.calls.size == result.backups
  claim if result.is_stuck { last Bounds.back_up returned false }

  var trial = @take_trial(root, target_gap), backups = 0
  loop {
    decreases budget - backups

    trial.advance(edit @bounds, dynamics)
    backups += 1
    if trial.is_over() or backups == budget { break }
  }

  is_stuck = trial.was_futile(target_gap)
  if trial.is_over() { trial = trial.sequel(@bounds, root, target_gap) }
  @unfinished = Frozen.of(trial)
  Progress { backups, is_stuck }
}

// Returns the unfinished trial if it's from this root, and otherwise a new one.
fn Search.take_trial(edit self, root: Distribution, target_gap: Gap) -> Trial {
  match @unfinished.take() {
    some(earlier) if earlier.is_from(root) => earlier.into_owned()
    else => Trial(@bounds, root, target_gap)
  }
}
