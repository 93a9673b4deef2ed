// Reads the user's description of a decision, and refuses one that makes no sense.

import ./core/dynamics { Dynamics, Effects }
import ./core/odds { Declared, OddsError }

// The most that a reward may add up to if it's earned forever. The solver adds and subtracts such
// totals, so this leaves room below the largest float.
const max_total_reward = 1e300

pub type Part = states | actions | observations

// Says which of the model's odds are wrong.
pub type Place = start | transition(Cell) | observation(Cell)

pub data Cell { state: Text, action: Text }

pub type ModelError =
  | none_declared(Part)
  | declared_twice(Part, Text)
  | bad_discount(F64)
  | bad_reward(Cell, F64)
  | bad_odds(Place, OddsError)

pub ModelError is Shown {
  fn text(self) -> Text {
    match self {
      :none_declared(part) => "the model has no {part}"
      :declared_twice(part, name) => "{name} is listed twice among the {part}"
      :bad_discount(discount) => "the discount is {discount}, but must be at least 0 and below 1"
      :bad_reward(cell, reward) =>
        "the reward for {cell.action} in {cell.state} is {reward}, which can't be added up"
      :bad_odds(:start, why) => "in the starting belief, {why}"
      :bad_odds(:transition(cell), why) =>
        "in the transition for {cell.action} from {cell.state}, {why}"
      :bad_odds(:observation(cell), why) =>
        "in the observations after {cell.action} ends in {cell.state}, {why}"
    }
  }
}

// A repeating decision whose true state is hidden. Copies share their tables.
pub type Model<State: Key + Copy + Owned + Shown, Action: Key + Copy + Owned + Shown, Observation: Key + Copy + Owned + Shown> {
  internal states: Frozen<Declared<State>>,
  internal actions: Frozen<Declared<Action>>,
  internal observations: Frozen<Declared<Observation>>,
  internal dynamics: Frozen<Dynamics>,
}

// Builds a model, by calling each of the three functions once for every state and action.
// - `transition` gives the odds of each next state, when an action is taken in a state.
// - `observation` gives the odds of each observation, when an action has ended in a state.
// - `reward` gives what an action earns when it's taken in a state.
// A reward that comes n steps from now is multiplied by `discount` n times.
pub fn Model.new(
  states: [State],
  actions: [Action],
  observations: [Observation],
  start: [(State, F64)],
  transition: fn(State, Action) -> List<(State, F64)>,
  observation: fn(State, Action) -> List<(Observation, F64)>,
  reward: fn(State, Action) -> F64,
  discount: F64,
) -> Model<State, Action, Observation> fails ModelError {
  known_states = declare(states, :states)
  known_actions = declare(actions, :actions)
  known_observations = declare(observations, :observations)
  if not 0.0 <= discount < 1.0 { fail ModelError.bad_discount(discount) }
  start_belief = known_states.distribution(start) catch e { fail ModelError.bad_odds(:start, e) }

  effects = actions.map(action => Effects {
    rewards: states.map(state => {
      amount = reward(state, action)
      if not amount.abs() / (1.0 - discount) <= max_total_reward {
        fail ModelError.bad_reward(cell(state, action), amount)
      }

      amount
    }),
    transitions: states.map(state => known_states.distribution(transition(state, action)) catch e {
      fail ModelError.bad_odds(:transition(cell(state, action)), e)
    }),
    hints: states.map(state => known_observations.distribution(observation(state, action)) catch e {
      fail ModelError.bad_odds(:observation(cell(state, action)), e)
    }),
  })

  Model {
    states: Frozen.of(known_states),
    actions: Frozen.of(known_actions),
    observations: Frozen.of(known_observations),
    dynamics: Frozen.of(Dynamics {
      state_count: states.size,
      observation_count: observations.size,
      actions: effects,
      discount,
      start: start_belief,
    }),
  }
}

fn declare<T: Key + Copy + Owned + Shown>(items: [T], part: Part) -> Declared<T> {
  if items.is_empty() { fail ModelError.none_declared(part) }
  Declared.new(items) catch e { fail ModelError.declared_twice(part, e.name) }
}

fn cell<State: Shown, Action: Shown>(state: State, action: Action) -> Cell {
  Cell { state: "{state}", action: "{action}" }
}
