// Keeps the user's belief up to date as they act and observe.

import bytes { Bytes }
import ./core/belief { Belief }
import ./core/fingerprint { Digest }
import ./core/odds { Distribution, OddsError, includes, is_possible, is_well_formed }
import ./core/sealing
import ./model { Model }
import ./saving { LoadError }

pub type UpdateError = impossible_observation | undeclared_action | undeclared_observation

pub UpdateError is Shown {
  fn text(self) -> Text {
    match self {
      :impossible_observation => "the model says that this observation is impossible here"
      :undeclared_action => "the model doesn't have this action"
      :undeclared_observation => "the model doesn't have this observation"
    }
  }
}

// Holds one belief. To follow several machines with one policy, give each its own copy.
pub type Updater<State: Key + Copy + Owned + Shown, Action: Key + Copy + Owned + Shown, Observation: Key + Copy + Owned + Shown> {
  model: Model<State, Action, Observation>,
  current: Belief,
}

// Begins at the model's starting belief.
pub fn Updater.new(
  take model: Model<State, Action, Observation>,
) -> Updater<State, Action, Observation> {
  claim identical(result.model, model)
  claim identical(result, Updater.at(model, model.dynamics.start))
  claim every state: Size {
    result.current.shares.has(state) == includes(model.dynamics.start, state)
  }

  Updater.at(copy model, model.dynamics.start)
}

internal fn Updater.at(
  take model: Model<State, Action, Observation>,
  belief: Distribution,
) -> Updater<State, Action, Observation> {
  claim identical(result.model, model)
  claim every state: Size { result.current.shares.has(state) == includes(belief, state) }

  Updater { current: Belief(belief), model }
}

// Returns the odds of each state that's still possible, in the order they were declared.
pub fn Updater.belief(self) -> List<(State, F64)> {
  claim every position, state in @model.states.items {
    result.any(entry => entry.0 == state) == @current.shares.has(position)
  }

  // Whoever reads the list back finds the same states possible.
  claim is_well_formed(result, @model.states.items)
  claim every position, state in @model.states.items {
    is_possible(result, state) == @current.shares.has(position)
  }

  @current.shares
    .map((state, share) => (state, share.float()))
    .sorted_by(((state, _)) => state)
    .map(((state, probability)) => (@model.states.items[state], probability))
}

// Returns 0 only for a state that's ruled out, or that wasn't declared.
pub fn Updater.probability(self, state: State) -> F64 {
  claim (result > 0.0) == (@model.states.position(state) is some(at) and @current.shares.has(at))

  position = @model.states.position(state) else return 0.0
  share = @current.shares.get(position) else return 0.0
  share.float()
}

// Takes in an action and what was observed after it. A failure leaves the belief unchanged.
pub fn Updater.update(edit self, action: Action, observation: Observation) fails UpdateError {
  claim if fails { identical(self, old self) }
  claim fails :impossible_observation == (old self).rules_out(action, observation)
  claim fails :undeclared_action == ((old self).model.actions.position(action) is none)
  claim fails :undeclared_observation
    == (@model.actions.items.has(action) and not @model.observations.items.has(observation))

  // A state is ruled out only by the model, and never by how unlikely it has become.
  claim identical(@model, old @model)
  claim if succeeds {
    every to: Size {
      @current.shares.has(to) == (old self).may_reach(to, action, observation)
    }
  }

  taken = @model.actions.position(action) else fail :undeclared_action
  seen = @model.observations.position(observation) else fail :undeclared_observation
  @current = @current.after(@model.dynamics.actions[taken], seen) else fail :impossible_observation
}

// Replaces the belief, as after news from outside the model.
pub fn Updater.set_belief(edit self, belief: [(State, F64)]) fails OddsError {
  claim if succeeds { is_well_formed(belief, @model.states.items) }
  claim if is_well_formed(belief, @model.states.items) { succeeds or fails OddsError.bad_total(_) }
  claim if fails { identical(self, old self) }
  claim identical(@model, old @model)
  claim if succeeds {
    every position, state in @model.states.items {
      @current.shares.has(position) == is_possible(belief, state)
    }
  }

  @current = Belief(@model.states.distribution(belief))
}

data SavedBelief is Bytes { states: Digest, belief: Belief }

// Returns the belief as bytes, with its exact odds, even those too small for a float.
pub fn Updater.save_belief(self) -> List<u8> {
  saved = SavedBelief { states: @states_digest(), belief: @current }
  sealing.seal(:belief, saved)
}

// Replaces the belief with one from `save_belief`. Only the model's states have to be the same. A
// failure leaves the belief unchanged.
pub fn Updater.restore_belief(edit self, saved: [u8]) fails LoadError {
  claim if fails { identical(self, old self) }
  claim identical(@model, old @model)

  SavedBelief { states, belief } = sealing.unseal<SavedBelief>(:belief, saved) else fail :damaged
  if states != @states_digest() { fail :differs(:states) }
  @current = belief
}

internal fn Updater.states_digest(self) -> Digest { fingerprint.of_names(@model.states.items) }

internal spec fn Updater.has_belief_of(self, other: Updater<State, Action, Observation>) -> Bool {
  identical(@current, other.current)
}

// Both are declared, but no state that's still possible could lead to the observation.
spec fn Updater.rules_out(self, action: Action, observation: Observation) -> Bool {
  taken = @model.actions.position(action) else return false
  seen = @model.observations.position(observation) else return false
  effects = @model.dynamics.actions.get(taken) else return false
  not @current.allows(effects, seen)
}

// Some state that's still possible could lead to this one, and then to the observation.
spec fn Updater.may_reach(self, to: Size, action: Action, observation: Observation) -> Bool {
  taken = @model.actions.position(action) else return false
  seen = @model.observations.position(observation) else return false
  effects = @model.dynamics.actions.get(taken) else return false
  @current.may_reach(effects, to, seen)
}
