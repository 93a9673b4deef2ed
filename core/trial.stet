// A walk down from a root belief and back up, which says where each backup goes. It's taken one
// backup at a time, so a call can leave it for the next to finish.

import bytes { Bytes }
import random
import ./bounds { Bounds, Gap }
import ./dynamics { Dynamics, is_alike }
import ./odds { Distribution }
import ./ranking { first_highest }

// Each trial goes deep enough to leave this part of the gap. Aiming for the target at once would
// spend a small budget on beliefs that are too far off to matter yet.
const trial_aim = 0.95

// A trial that's cut short is followed by one with this many times its budget. So the search gains
// near the root at first, and still gets as deep as it needs to.
const budget_growth = 4

// Past this depth, a trial also makes a backup at each belief on its way down. So a call's work is
// in line with its budget, however deep the trial goes, and the gaps close as it goes in circles.
pub const long_trial = 16

// Each belief in a lap is compared with the others, so this limits the work of one backup.
const longest_lap = 128

type Stage = descending | returning | cut_short

pub type Trial {
  // The beliefs that it has yet to come back through, beginning with the root.
  path: List<Distribution>,
  // The gap at the deepest of them that would be small enough for its aim.
  allowed_gap: F64,
  target_gap: F64,
  // It turns back in time to end within this many backups, which may span several calls.
  budget: Size,
  backups: Size,
  stage: Stage,
  pub has_improved: Bool,
}

pub Trial is Bytes

// The first trial from a root is a single backup there, so that even a lone small call gains.
pub fn Trial.new(bounds: Bounds, root: Distribution, target_gap: Gap, budget: Size = 1) -> Trial {
  Trial {
    path: [root],
    allowed_gap: max(trial_aim * bounds.gap(root), target_gap),
    target_gap,
    budget,
    backups: 0,
    stage: :descending,
    has_improved: false,
  }
}

// Returns the trial that follows this one. No trial depends on a call's budget, so small calls make
// the same backups as one large call.
pub fn Trial.sequel(self, bounds: Bounds, root: Distribution, target_gap: Gap) -> Trial {
  budget = if @stage == :cut_short { budget_growth * @budget } else { @budget }
  Trial(bounds, root, target_gap, budget)
}

pub fn Trial.is_from(self, root: Distribution) -> Bool {
  @path.first() is some(own) and is_alike(own, root)
}

pub fn Trial.is_over(self) -> Bool { @path.is_empty() }

// The same bounds always give the same trial, so a whole one that changed nothing would only be
// repeated. But one that had a wider target says nothing about this target.
pub fn Trial.was_futile(self, target_gap: Gap) -> Bool {
  @is_over() and @stage == :returning and not @has_improved and @target_gap <= target_gap
}

// Returns the belief for the next backup.
pub fn Trial.next(edit self, bounds: Bounds, dynamics: Dynamics) -> Distribution {
  claim terminates

  room = @budget - @backups
  @backups += 1
  while @stage == :descending {
    decreases room - @path.size

    if @path.size >= room {
      @stage = :cut_short
      break
    }

    @allowed_gap /= dynamics.discount
    deeper = @deeper(bounds, dynamics) else {
      @stage = :returning
      break
    }

    @path.push(deeper)
    if long_trial < @path.size < room { return deeper }
  }

  @path.pop() else panic("a trial that's over isn't asked for more")
}

// Returns the last beliefs on a long trial's way down, which it may be circling among. A lap ends
// at each multiple of its size, which is a power of 2, so the costly long ones are rare.
pub fn Trial.lap(self) -> [Distribution] {
  size = if @stage == :descending { min(@path.size & -@path.size, longest_lap) } else { 0 }
  @path.last_items(size)
}

// Follows the most promising action, and then an observation that adds to the gap. Returns none if
// what's left couldn't keep the root's gap above the aim.
fn Trial.deeper(self, bounds: Bounds, dynamics: Dynamics) -> Distribution? {
  belief = @path[@path.size - 1]
  prospects = dynamics.prospects(belief)
  prospect = prospects[first_highest(bounds.upper.of_actions(prospects))]
  excesses = prospect.branches.map(branch => {
    branch.probability * (bounds.gap(branch.belief) - @allowed_gap)
  })

  if @path.size < long_trial {
    widest = first_highest(excesses)
    if excesses[widest] <= 0.0 { return none }
    return prospect.branches[widest].belief
  }

  // The widest branches can form a circle that only the discount would end. So a long trial turns
  // back once the branches are narrow enough on average, and otherwise gives each its chance. The
  // depth is the seed, so the same bounds still give the same trial.
  if excesses.sum() <= bounds.lower.rounding(belief, prospect) { return none }
  var rng = random.new(@path.size)
  drawn = rng.weighted(excesses.map(excess => max(excess, 0.0))) else panic("some excess is left")
  prospect.branches[drawn].belief
}
