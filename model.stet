// Reads the user's description of a decision, and refuses one that makes no sense.

import ./core/dynamics { Dynamics, Effects }
import ./core/odds { Declared, Distribution, OddsError, has_repeat, is_well_formed }

// The most that a reward may add up to if it's earned forever. The solver adds and subtracts such
// totals, so this leaves room below the largest float.
const max_total_reward = 1e300

pub type Part = states | actions | observations

// Says which of the model's odds are wrong.
pub type Place = start | transition(Cell) | observation(Cell)

pub data Cell { state: Text, action: Text }

pub type ModelError =
  | none_declared(Part)
  | declared_twice(Part, Text)
  | bad_discount(F64)
  | bad_reward(Cell, F64)
  | bad_odds(Place, OddsError)

pub ModelError is Shown {
  fn text(self) -> Text {
    match self {
      :none_declared(part) => "the model has no {part}"
      :declared_twice(part, name) => "{name} is listed twice among the {part}"
      :bad_discount(discount) => "the discount is {discount}, but must be at least 0 and below 1"
      :bad_reward(cell, reward) =>
        "the reward for {cell.action} in {cell.state} is {reward}, which can't be added up"
      :bad_odds(:start, why) => "in the starting belief, {why}"
      :bad_odds(:transition(cell), why) =>
        "in the transition for {cell.action} from {cell.state}, {why}"
      :bad_odds(:observation(cell), why) =>
        "in the observations after {cell.action} ends in {cell.state}, {why}"
    }
  }
}

// A repeating decision whose true state is hidden. Copies share their tables.
pub type Model<State: Key + Copy + Owned + Shown, Action: Key + Copy + Owned + Shown, Observation: Key + Copy + Owned + Shown> {
  internal states: Frozen<Declared<State>>,
  internal readonly actions: Frozen<Declared<Action>>,
  internal observations: Frozen<Declared<Observation>>,
  internal readonly dynamics: Frozen<Dynamics>,
}
  claim @dynamics.actions.size == @actions.items.size

// Builds a model, by calling each of the three functions once for every state and action.
// - `transition` gives the odds of each next state, when an action is taken in a state.
// - `observation` gives the odds of each observation, when an action has ended in a state.
// - `reward` gives what an action earns when it's taken in a state.
// A reward that comes n steps from now is multiplied by `discount` n times.
pub fn Model.new(
  states: [State],
  actions: [Action],
  observations: [Observation],
  start: [(State, F64)],
  transition: fn(State, Action) -> List<(State, F64)>,
  observation: fn(State, Action) -> List<(Observation, F64)>,
  reward: fn(State, Action) -> F64,
  discount: F64,
) -> Model<State, Action, Observation> fails ModelError {
  claim if succeeds {
    identical(result.states.items, states)
      and identical(result.actions.items, actions)
      and identical(result.observations.items, observations)
      and result.dynamics.state_count == states.size
      and result.dynamics.observation_count == observations.size
  }

  // The tables have the user's rewards and discount, and allow just what the user's odds allow.
  claim if succeeds {
    identical(result.dynamics.discount, discount)
      and result.states.stands_for(result.dynamics.start, start)
  }

  claim if succeeds {
    result.dynamics.actions.size == actions.size and every a, effects in result.dynamics.actions {
      effects.has_rows(states.size) and every s, state in states {
        identical(effects.rewards[s], reward(state, actions[a]))
          and result.states.stands_for(effects.transitions[s], transition(state, actions[a]))
          and result.observations.stands_for(effects.hints[s], observation(state, actions[a]))
      }
    }
  }

  // What makes no sense is refused. A total that isn't 1 is the only other reason to refuse.
  spec makes_sense = is_list_of_options(states)
    and is_list_of_options(actions)
    and is_list_of_options(observations)
    and 0.0 <= discount < 1.0
    and is_well_formed(start, states)
    and every action in actions {
      every state in states {
        can_add_up(reward(state, action), discount)
          and is_well_formed(transition(state, action), states)
          and is_well_formed(observation(state, action), observations)
      }
    }

  claim if succeeds { makes_sense }
  claim if makes_sense { succeeds or fails ModelError.bad_odds(_, :bad_total(_)) }

  known_states = declare(states, :states)
  known_actions = declare(actions, :actions)
  known_observations = declare(observations, :observations)
  if not 0.0 <= discount < 1.0 { fail ModelError.bad_discount(discount) }
  start_belief = known_states.distribution(start) catch e { fail ModelError.bad_odds(:start, e) }

  var effects = List<Effects>()
  for position, action in actions {
    invariant effects.size == position
    invariant every a, done in effects {
      a < actions.size and done.has_rows(states.size) and every s, state in states {
        identical(done.rewards[s], reward(state, actions[a]))
          and known_states.stands_for(done.transitions[s], transition(state, actions[a]))
          and known_observations.stands_for(done.hints[s], observation(state, actions[a]))
      }
    }

    effects.push(Effects {
      rewards: read_rewards(states, action, reward, discount),
      transitions: read_odds(known_states, states, action, transition, at => :transition(at)),
      hints: read_odds(known_observations, states, action, observation, at => :observation(at)),
    })
  }

  Model {
    states: Frozen.of(known_states),
    actions: Frozen.of(known_actions),
    observations: Frozen.of(known_observations),
    dynamics: Frozen.of(Dynamics {
      state_count: states.size,
      observation_count: observations.size,
      actions: effects,
      discount,
      start: start_belief,
    }),
  }
}

fn declare<T: Key + Copy + Owned + Shown>(items: [T], part: Part) -> Declared<T> {
  claim succeeds == is_list_of_options(items)
  claim if succeeds { identical(result.items, items) }

  if items.is_empty() { fail ModelError.none_declared(part) }
  Declared.new(items) catch e { fail ModelError.declared_twice(part, e.name) }
}

spec fn is_list_of_options<T: Equal + Shown>(items: [T]) -> Bool {
  items.size > 0 and not has_repeat(items)
}

// Returns the action's reward in each state.
fn read_rewards<State: Shown, Action: Shown>(
  states: [State],
  action: Action,
  reward: fn(State, Action) -> F64,
  discount: F64,
) -> List<F64> {
  claim succeeds == every state in states { can_add_up(reward(state, action), discount) }
  claim if succeeds {
    result.size == states.size
      and every s, state in states { identical(result[s], reward(state, action)) }
  }

  states.map(state => {
    amount = reward(state, action)
    if not amount.abs() / (1.0 - discount) <= max_total_reward {
      fail ModelError.bad_reward(cell(state, action), amount)
    }

    amount
  })
}

spec fn can_add_up(reward: F64, discount: F64) -> Bool { reward.abs() / (1.0 - discount) <= 1e300 }

// Returns the action's odds in each state.
fn read_odds<T: Key + Copy + Owned + Shown, State: Shown, Action: Shown>(
  outcomes: Declared<T>,
  states: [State],
  action: Action,
  odds: fn(State, Action) -> List<(T, F64)>,
  place: fn(Cell) -> Place,
) -> List<Distribution> {
  spec are_well_formed = every state in states {
    is_well_formed(odds(state, action), outcomes.items)
  }

  claim if succeeds { are_well_formed }
  claim if are_well_formed { succeeds or fails ModelError.bad_odds(_, :bad_total(_)) }
  claim if succeeds {
    result.size == states.size
      and every s, state in states { outcomes.stands_for(result[s], odds(state, action)) }
  }

  states.map(state => outcomes.distribution(odds(state, action)) catch e {
    fail ModelError.bad_odds(place(cell(state, action)), e)
  })
}

fn cell<State: Shown, Action: Shown>(state: State, action: Action) -> Cell {
  Cell { state: "{state}", action: "{action}" }
}
