// Decides whether saved bytes were for this model, and says why they're refused.

import ./core/fingerprint { Digest }
import ./model { Model }

pub table Difference | words: Str {
  states             | "the states differ"
  actions            | "the actions differ"
  observations       | "the observations differ"
  discount           | "the discount differs"
  transition_odds    | "the transition odds differ"
  observation_odds   | "the observation odds differ"
  rewards            | "the rewards differ"
}

pub type LoadError = damaged | differs(Difference)

pub LoadError is Shown {
  fn text(self) -> Text {
    match self {
      :damaged => "the saved bytes are damaged"
      :differs(part) => "these bytes were saved with another model: {part.words}"
    }
  }
}

// All of a model but its starting belief, which the bounds don't depend on. The last three have a
// digest for each action.
pub data Fingerprint {
  states: Digest,
  actions: Digest,
  observations: Digest,
  discount: F64,
  transition_odds: List<Digest>,
  observation_odds: List<Digest>,
  rewards: List<Digest>,
}

pub fn Fingerprint.of<State: Key + Copy + Owned + Shown, Action: Key + Copy + Owned + Shown, Observation: Key + Copy + Owned + Shown>(
  model: Model<State, Action, Observation>,
) -> Fingerprint {
  effects = model.dynamics.actions
  Fingerprint {
    states: fingerprint.of_names(model.states.items),
    actions: fingerprint.of_names(model.actions.items),
    observations: fingerprint.of_names(model.observations.items),
    discount: model.dynamics.discount,
    transition_odds: effects.map(action => fingerprint.of_odds(action.transitions)),
    observation_odds: effects.map(action => fingerprint.of_odds(action.hints)),
    rewards: effects.map(action => fingerprint.of_numbers(action.rewards)),
  }
}

pub fn Fingerprint.first_difference(self, other: Fingerprint) -> Difference? {
  if @states != other.states { return :states }
  if @actions != other.actions { return :actions }
  if @observations != other.observations { return :observations }
  if @discount != other.discount { return :discount }
  if @transition_odds != other.transition_odds { return :transition_odds }
  if @observation_odds != other.observation_odds { return :observation_odds }
  if @rewards != other.rewards { return :rewards }
  none
}
