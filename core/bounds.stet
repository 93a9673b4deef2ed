// The two bounds on the best value, and the backup that tightens them at one belief.

import ./dynamics { Dynamics }
import ./lower { LowerBound }
import ./odds { Distribution }
import ./sweeps { Effort }
import ./upper { UpperBound }

pub type Gap = F64 where it >= 0.0

// Copies share their tables, until a backup gives one copy its own.
pub data Bounds { lower: Frozen<LowerBound>, upper: Frozen<UpperBound> }

// Works out the starting bounds.
pub fn Bounds.new(dynamics: Dynamics, effort: Effort) -> Bounds {
  Bounds {
    lower: Frozen.of(LowerBound(dynamics, effort)),
    upper: Frozen.of(UpperBound(dynamics, effort)),
  }
}

pub fn Bounds.gap(self, belief: Distribution) -> F64 { @upper.at(belief) - @lower.at(belief) }

// This is the step that the budget counts. Returns whether it tightened either bound at the belief.
// `lap` is empty, or has the beliefs that led here and then this one.
pub fn Bounds.back_up(
  edit self,
  dynamics: Dynamics,
  belief: Distribution,
  lap: [Distribution],
  tries_repeating: Bool,
) -> Bool {
  // Where nothing changes, looking one step ahead only shrinks a bound's error by the discount.
  // These two look to the end at once. They cost more, so they're kept for long trials.
  has_leapt =
    tries_repeating and @lower.edit_value(lower => lower.improve_by_repeating(dynamics, belief))
  has_dropped = @upper.edit_value(upper => upper.improve_by_circle(dynamics, lap))

  prospects = dynamics.prospects(belief)
  has_risen = @lower.edit_value(lower => lower.improve(dynamics, belief, prospects))
  has_fallen = @upper.edit_value(upper => upper.improve(belief, prospects))
  has_leapt or has_dropped or has_risen or has_fallen
}
