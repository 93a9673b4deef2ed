// Rules that span several calls, or every model. This file is only here for its proofs.
import ./core/odds { OddsError, is_possible }
import ./core/ranking { is_first_highest }
import ./model { Model }
import ./policy { ActionBounds, Policy }
import ./saving { Fingerprint, LoadError }
import ./updater { Updater }

// The policy's action is the first of those with the highest lower bound, as it reports them.
pub fn choose_and_report(
  policy: Policy<Int, Int, Int>,
  belief: [(Int, F64)],
) -> (Int, List<ActionBounds<Int>>) {
  claim if succeeds { is_choice(result.0, result.1) }

  (policy.action(belief), policy.action_bounds(belief))
}

// The action from a list is the first with the highest lower bound, in the report for that list.
pub fn choose_and_report_among(
  policy: Policy<Int, Int, Int>,
  belief: [(Int, F64)],
  available: [Int],
) -> (Int, List<ActionBounds<Int>>) {
  claim if succeeds { is_choice(result.0, result.1) }

  (policy.action_among(belief, available), policy.action_bounds_among(belief, available))
}

// Listing every action, in any order and with any repeats, is exactly the same as giving no list.
pub fn choose_among_all(
  policy: Policy<Int, Int, Int>,
  belief: [(Int, F64)],
  available: [Int],
) -> Bool {
  require policy.model.actions.items.all(action => available.has(action))

  claim if succeeds { result }

  policy.action_among(belief, available) == policy.action(belief)
}

pub fn report_among_all(
  policy: Policy<Int, Int, Int>,
  belief: [(Int, F64)],
  available: [Int],
) -> (List<ActionBounds<Int>>, List<ActionBounds<Int>>) {
  require policy.model.actions.items.all(action => available.has(action))

  claim if succeeds { identical(result.0, result.1) }

  (policy.action_bounds_among(belief, available), policy.action_bounds(belief))
}

spec fn is_choice(action: Int, reported: [ActionBounds<Int>]) -> Bool {
  any position, chosen in reported {
    chosen.action == action and is_first_highest(reported.map(other => other.lower), position)
  }
}

// Any model at all, with its three functions written out for each state and action.
pub data Description {
  states: List<Int>,
  actions: List<Int>,
  observations: List<Int>,
  start: List<(Int, F64)>,
  transitions: Map<(Int, Int), List<(Int, F64)>>,
  hints: Map<(Int, Int), List<(Int, F64)>>,
  rewards: Map<(Int, Int), F64>,
  discount: F64,
}

fn Description.transition(self, state: Int, action: Int) -> List<(Int, F64)> {
  @transitions.get((state, action)) else []
}

fn Description.observation(self, state: Int, action: Int) -> List<(Int, F64)> {
  @hints.get((state, action)) else []
}

// `Model.new` is only proved for the functions that it's given, so this gives it every function.
pub fn Description.model(self) -> Model<Int, Int, Int> {
  Model.new(
    states: @states,
    actions: @actions,
    observations: @observations,
    start: @start,
    transition: (state, action) => @transition(state, action),
    observation: (state, action) => @observation(state, action),
    reward: (state, action) => @rewards.get((state, action)) else 0.0,
    discount: @discount,
  )
}

// The rule for impossible observations, in terms of the odds that the user wrote.
pub fn Description.observe(self, belief: [(Int, F64)], action: Int, observation: Int) -> Bool {
  require @actions.has(action), @observations.has(observation)

  claim if succeeds {
    result == any from in @states {
      is_possible(belief, from) and any to in @states {
        is_possible(@transition(from, action), to)
          and is_possible(@observation(to, action), observation)
      }
    }
  }

  var updater = Updater(@model())
  updater.set_belief(belief)
  updater.update(action, observation) catch :impossible_observation { return false }
  true
}

// Reading a belief as a list of floats, and setting that again, leaves the same states possible.
pub fn read_and_set(running: Updater<Int, Int, Int>) -> Updater<Int, Int, Int> {
  claim succeeds or fails OddsError.bad_total(_)
  claim if succeeds {
    every state: Int {
      (result.probability(state) > 0.0) == (running.probability(state) > 0.0)
    }
  }

  var other = copy running
  other.set_belief(running.belief())
  other
}

// After a restart, a saved belief comes back exactly, into any updater with the same states,
// whatever its odds are.
pub fn restore(
  running: Updater<Int, Int, Int>,
  take other: Updater<Int, Int, Int>,
) -> Updater<Int, Int, Int> {
  claim if succeeds { result.has_belief_of(running) }
  claim succeeds or fails LoadError.differs(:states)
  claim succeeds == ((old other).states_digest() == running.states_digest())

  proof maps_go_by_entries()
  other.restore_belief(running.save_belief())
  other
}

// A saved policy comes back with exactly its bounds and its unfinished trial, or is refused for a
// difference in the model.
pub fn reload(policy: Policy<Int, Int, Int>, model: Model<Int, Int, Int>) -> Policy<Int, Int, Int> {
  claim if succeeds { identical(result.search, policy.search) }
  claim succeeds or fails LoadError.differs(_)
  claim succeeds == (Fingerprint.of(policy.model) == Fingerprint.of(model))

  Policy.load(policy.save(), model)
}
