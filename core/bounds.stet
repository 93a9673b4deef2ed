// The two bounds on the best value, and the backup that tightens them at one belief.

import ./dynamics { Dynamics }
import ./lookahead
import ./lower { LowerBound }
import ./odds { Distribution }
import ./sweeps { Effort }
import ./upper { UpperBound }

pub type Gap = F64 where it >= 0.0

// Copies share their tables, until a backup gives one copy its own.
pub data Bounds { lower: Frozen<LowerBound>, upper: Frozen<UpperBound> }

// Works out the starting bounds.
pub fn Bounds.new(dynamics: Dynamics, effort: Effort) -> Bounds {
  Bounds {
    lower: Frozen.of(LowerBound(dynamics, effort)),
    upper: Frozen.of(UpperBound(dynamics, effort)),
  }
}

pub fn Bounds.gap(self, belief: Distribution) -> F64 { @upper.at(belief) - @lower.at(belief) }

// This is the step that the budget counts. Returns whether it tightened either bound at the belief.
pub fn Bounds.back_up(edit self, dynamics: Dynamics, belief: Distribution) -> Bool {
  prospects = lookahead.prospects(dynamics, belief)
  has_raised_lower = @lower.edit_value(lower => lower.improve(dynamics, belief, prospects))
  has_lowered_upper = @upper.edit_value(upper => upper.improve(belief, prospects))
  has_raised_lower or has_lowered_upper
}
