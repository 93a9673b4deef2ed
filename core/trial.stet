// A trial walks down from a root belief and back up, and makes the search's backups.
//
// 1. It descends. At each belief it takes the action with the highest upper bound, and then the
//    observation that adds most to the gap.
// 2. It turns back when the gap below is too narrow to matter at the root. Or it's cut short, when
//    it has only enough backups left for the way back.
// 3. It returns, with a backup at each belief of its path, from the deepest to the root.
//
// Past `long_depth` a trial is long. It may then be going in circles, which only the discount would
// end, so it descends differently in three ways:
// - It draws each observation by how much it adds to the gap, and turns back once they're narrow
//   enough on average (`drawn_branch`).
// - It makes a backup at each belief on its way down too. So the gaps close as it circles, and a
//   call's work is in line with its budget, however deep the trial goes.
// - Some of those backups first try shortcuts, which look to the end at once (`take_shortcuts`).
//
// A trial advances one backup at a time, so a call can leave it for the next to finish. Nothing
// here depends on a call's budget, so small calls make the same backups as one large call.

import bytes { Bytes }
import random
import ./bounds { Bounds, Gap }
import ./dynamics { Dynamics }
import ./lookahead
import ./odds { Distribution }
import ./ranking { first_highest }
import ./rounding { is_alike }

// Each trial goes deep enough to leave this part of the gap. Aiming for the target at once would
// spend a small budget on beliefs that are too far off to matter yet.
const trial_aim = 0.95

// A trial that's cut short is followed by one with this many times its quota. So the search gains
// near the root at first, and still gets as deep as it needs to.
const quota_growth = 4

// A trial is long once it steps beyond this many beliefs.
const long_depth = 16

// A long trial tries the plans that repeat one action at each multiple of this depth.
const repeating_interval = 16

// Each belief in a lap is compared with the others, so this limits the work of one backup.
const longest_lap = 128

// A trial that's `cut_short` is returning too.
type Stage = descending | returning | cut_short

pub type Trial {
  // The beliefs that it has yet to come back through, beginning with the root.
  path: List<Distribution>,
  // The gap at the deepest of them that would be small enough for its aim.
  allowed_gap: F64,
  target_gap: F64,
  // It turns back in time to end within this many backups, which may span several calls.
  quota: Size,
  backups: Size,
  stage: Stage,
  has_improved: Bool,
}

pub Trial is Bytes { quota as "budget" }

// The first trial from a root is a single backup there, so that even a lone small call gains.
pub fn Trial.new(bounds: Bounds, root: Distribution, target_gap: Gap, quota: Size = 1) -> Trial {
  Trial {
    path: [root],
    allowed_gap: max(trial_aim * bounds.gap(root), target_gap),
    target_gap,
    quota,
    backups: 0,
    stage: :descending,
    has_improved: false,
  }
}

// Returns the trial that follows this one.
pub fn Trial.sequel(self, bounds: Bounds, root: Distribution, target_gap: Gap) -> Trial {
  quota = if @stage == :cut_short { quota_growth * @quota } else { @quota }
  Trial(bounds, root, target_gap, quota)
}

pub fn Trial.is_from(self, root: Distribution) -> Bool {
  @path.first() is some(own) and is_alike(own, root)
}

pub fn Trial.is_over(self) -> Bool { @path.is_empty() }

// The same bounds always give the same trial, so a whole one that changed nothing would only be
// repeated. But one that had a wider target says nothing about this target.
pub fn Trial.was_futile(self, target_gap: Gap) -> Bool {
  @is_over() and @stage == :returning and not @has_improved and @target_gap <= target_gap
}

// Makes the trial's next backup.
pub fn Trial.advance(edit self, edit bounds: Bounds, dynamics: Dynamics) {
  claim terminates
  claim Bounds.back_up.calls.size == 1

  if @stage == :descending { @stage = @descend(bounds, dynamics) }

  if @stage == :descending {
    if @take_shortcuts(edit bounds, dynamics) { @has_improved = true }
    if bounds.back_up(dynamics, @deepest()) { @has_improved = true }
  } else {
    belief = @path.pop() else panic("a trial that's over isn't advanced")
    if bounds.back_up(dynamics, belief) { @has_improved = true }
  }

  @backups += 1
}

// Goes down until a backup is due, and returns the stage that the trial is then in. Only a long
// trial is still descending.
fn Trial.descend(edit self, bounds: Bounds, dynamics: Dynamics) -> Stage {
  claim terminates

  while @spare_backups() > 0 {
    decreases @spare_backups()

    is_long = @path.size >= long_depth
    @allowed_gap /= dynamics.discount
    deeper = @deeper(bounds, dynamics, is_long) else return :returning
    @path.push(deeper)
    if is_long and @spare_backups() > 0 { return :descending }
  }

  :cut_short
}

// Returns what's left of the quota, after a backup for each belief on the way back.
fn Trial.spare_backups(self) -> Int { @quota - @backups - @path.size }

fn Trial.deepest(self) -> read Distribution { @path[@path.size - 1] }

// Follows the most promising action, and then an observation that adds to the gap. Returns none if
// what's left couldn't keep the root's gap above the aim.
fn Trial.deeper(self, bounds: Bounds, dynamics: Dynamics, is_long: Bool) -> Distribution? {
  belief = @deepest()
  prospects = lookahead.prospects(dynamics, belief)
  prospect = prospects[first_highest(bounds.upper.of_actions(prospects))]
  excesses = prospect.branches.map(branch => {
    branch.probability * (bounds.gap(branch.belief) - @allowed_gap)
  })

  chosen = if is_long {
    drawn_branch(excesses, bounds.lower.rounding(belief, prospect), depth: @path.size)
  } else {
    widest_branch(excesses)
  }

  prospect.branches[try chosen].belief
}

fn widest_branch(excesses: [F64]) -> Size? {
  widest = first_highest(excesses)
  if excesses[widest] <= 0.0 { none } else { widest }
}

// The widest branches can form a circle, so this gives each branch its chance. The depth is the
// seed, so the same bounds still give the same trial.
fn drawn_branch(excesses: [F64], negligible: F64, depth: Size) -> Size? {
  if excesses.sum() <= negligible { return none }
  var rng = random.new(depth)
  rng.weighted(excesses.map(excess => max(excess, 0.0))) else panic("some excess is left")
}

// Where nothing changes, a backup only shrinks a bound's error by the discount. These two look to
// the end at once, but cost more. Returns whether either tightened a bound at the deepest belief.
fn Trial.take_shortcuts(self, edit bounds: Bounds, dynamics: Dynamics) -> Bool {
  has_raised_lower = @path.size % repeating_interval == 0
    and bounds.lower.edit_value(lower => lower.improve_by_repeating(dynamics, @deepest()))
  has_lowered_upper = bounds.upper.edit_value(upper => upper.improve_by_circle(dynamics, @lap()))
  has_raised_lower or has_lowered_upper
}

// Returns the last beliefs of the path, which the trial may be circling among. A lap ends at each
// multiple of its size, which is a power of 2, so the costly long ones are rare.
fn Trial.lap(self) -> [Distribution] {
  @path.last_items(min(@path.size & -@path.size, longest_lap))
}
