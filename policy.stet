// Chooses an action for a belief, from the bounds that the search left.

import bytes { Bytes }
import ./available { AvailableError, is_usable, positions_of }
import ./core/bounds { Bounds }
import ./core/lookahead
import ./core/lower { LowerBound }
import ./core/odds { Declared, Distribution, OddsError, is_well_formed }
import ./core/ranking { first_highest, is_first_highest }
import ./core/rounding { uncrossed }
import ./core/sealing
import ./core/search { Search }
import ./core/sweeps
import ./core/trial { Trial }
import ./core/upper { UpperBound }
import ./model { Model }
import ./saving { Fingerprint, LoadError }

// The best value of taking this action now is between the two bounds.
pub data ActionBounds<Action: Owned> { action: Action, lower: F64, upper: F64 }

// Works at any belief, but its bounds are tightest at those that the search explored.
pub type Policy<State: Key + Copy + Owned + Shown, Action: Key + Copy + Owned + Shown, Observation: Key + Copy + Owned + Shown> {
  internal model: Model<State, Action, Observation>,
  internal search: Search,
  // This is kept because it takes a pass over every reward.
  internal readonly max_rounding: F64,
}

internal fn Policy.new(
  take model: Model<State, Action, Observation>,
  take search: Search,
) -> Policy<State, Action, Observation> {
  Policy { max_rounding: rounding.max_rounding(model.dynamics.value), model, search }
}

// Returns the action with the highest lower bound. A tie goes to the first one declared. A
// bound that only rounding keeps from the highest ties with it, and is reported as equal.
pub fn Policy.action(self, belief: [(State, F64)]) -> Action fails OddsError {
  claim if succeeds { @is_belief(belief) }
  claim if @is_belief(belief) { succeeds or fails OddsError.bad_total(_) }
  claim if succeeds {
    lowers = @lower_bounds(@model.states.distribution(belief), @every_position())
    any position, action in @model.actions.items {
      identical(action, result) and is_first_highest(lowers, position)
    }
  }

  @choose(@model.states.distribution(belief), @every_position())
}

// Returns the bounds for every action, in the order they were declared.
pub fn Policy.action_bounds(self, belief: [(State, F64)]) -> List<ActionBounds<Action>>
    fails OddsError {
  claim if succeeds {
    @is_belief(belief) and result.size == @model.dynamics.actions.size
  }

  claim if @is_belief(belief) { succeeds or fails OddsError.bad_total(_) }
  claim if succeeds {
    lowers = @lower_bounds(@model.states.distribution(belief), @every_position())
    result.size == lowers.size and every position, bounds in result {
      identical(bounds.lower, lowers[position])
        and identical(some(bounds.action), @model.actions.items.get(position))
    }
  }

  @report(@model.states.distribution(belief), @every_position())
}

// Returns the best of the `available` actions, by the rule of `action`. The list is for this one
// decision, so the bounds that it goes by still count on every action being available later.
pub fn Policy.action_among(self, belief: [(State, F64)], available: [Action]) -> Action
    fails OddsError | AvailableError {
  claim if succeeds { available.has(result) }
  claim if succeeds {
    @is_belief(belief) and is_usable(available, @model.actions.items)
  }

  claim if @is_belief(belief) and is_usable(available, @model.actions.items) {
    succeeds or fails OddsError.bad_total(_)
  }

  // A bad belief is refused before the list is looked at.
  claim before positions_of(_, _) { Declared.distribution returned _ }

  odds = @model.states.distribution(belief)
  @choose(odds, positions_of(available, @model.actions.value))
}

// Returns the bounds for each of the `available` actions, once, in the order they were declared.
// They count on every action being available at later steps.
pub fn Policy.action_bounds_among(
  self,
  belief: [(State, F64)],
  available: [Action],
) -> List<ActionBounds<Action>> fails OddsError | AvailableError {
  claim if succeeds {
    every action in @model.actions.items {
      result.any(bounds => bounds.action == action) == available.has(action)
    }
  }

  claim if succeeds {
    every later in 0..result.size {
      every earlier in 0..later {
        @is_declared_before(result[earlier].action, result[later].action)
      }
    }
  }

  claim if succeeds {
    every bounds in result { available.has(bounds.action) }
  }

  claim if succeeds {
    @is_belief(belief) and is_usable(available, @model.actions.items)
  }

  claim if @is_belief(belief) and is_usable(available, @model.actions.items) {
    succeeds or fails OddsError.bad_total(_)
  }

  // A bad belief is refused before the list is looked at.
  claim before positions_of(_, _) { Declared.distribution returned _ }

  odds = @model.states.distribution(belief)
  @report(odds, positions_of(available, @model.actions.value))
}

// Giving no list is the same as listing every action.
fn Policy.every_position(self) -> List<Size> {
  List.filled_by(@model.actions.items.size, position => position)
}

// Picks among the actions at these positions.
fn Policy.choose(self, belief: Distribution, positions: [Size]) -> Action {
  @model.actions.items[positions[first_highest(@lower_bounds(belief, positions))]]
}

// The other actions are left out before ties are judged, since only a tie with the highest is
// restored.
fn Policy.lower_bounds(self, belief: Distribution, positions: [Size]) -> List<F64> {
  @search.bounds.lower.for_choosing(
    belief,
    lookahead.prospects_of(@model.dynamics.value, positions, belief),
  )
}

// Returns the bounds for the actions at these positions.
fn Policy.report(self, belief: Distribution, positions: [Size]) -> List<ActionBounds<Action>> {
  prospects = lookahead.prospects_of(@model.dynamics.value, positions, belief)
  lowers = @search.bounds.lower.for_choosing(belief, prospects)
  uppers = @search.bounds.upper.of_actions(prospects)
  List.filled_by(positions.size, i => ActionBounds {
    action: @model.actions.items[positions[i]],
    lower: lowers[i],
    upper: uncrossed(uppers[i], lowers[i], @max_rounding),
  })
}

data SavedPolicy is Bytes { model: Fingerprint, bounds: SavedSearch }

// Saved bytes have the unfinished trial beside the two bounds, in one record.
data SavedSearch {
  lower: Frozen<LowerBound>,
  upper: Frozen<UpperBound>,
  unfinished: Frozen<Trial>? = none,
}

fn SavedSearch.of(search: Search) -> SavedSearch {
  SavedSearch {
    lower: search.bounds.lower,
    upper: search.bounds.upper,
    unfinished: search.unfinished,
  }
}

fn SavedSearch.restored(self) -> Search {
  Search { bounds: Bounds { lower: @lower, upper: @upper }, unfinished: @unfinished }
}

// Returns the policy as bytes. They don't hold the model, so `load` has to be given it.
pub fn Policy.save(self) -> List<u8> {
  sealing.seal(:policy, SavedPolicy {
    model: Fingerprint.of(@model),
    bounds: SavedSearch.of(@search),
  })
}

// Brings back a policy from `save`, with no backups or sweeps. The model has to be the same as the
// saved policy's, apart from its starting belief.
pub fn Policy.load(
  saved: [u8],
  take model: Model<State, Action, Observation>,
) -> Policy<State, Action, Observation> fails LoadError {
  claim sweeps.bracket never called
  claim LowerBound.improve never called and UpperBound.improve never called
  claim if succeeds { identical(result.model, old model) }

  found = sealing.unseal<SavedPolicy>(:policy, saved) else fail :damaged
  if found.model.first_difference(Fingerprint.of(model)) is some(part) { fail :differs(part) }
  Policy(model, found.bounds.restored())
}

spec fn Policy.is_belief(self, odds: [(State, F64)]) -> Bool {
  is_well_formed(odds, @model.states.items)
}

spec fn Policy.is_declared_before(self, first: Action, second: Action) -> Bool {
  @model.actions.position(first) is some(earlier)
    and @model.actions.position(second) is some(later)
    and earlier < later
}
