// A sound model, which each test spoils in one way. The odds and the reward are for the last cell.
data Draft {
  states: List<Text> = ["good", "worn"],
  actions: List<Text> = ["run", "mend"],
  observations: List<Text> = ["hum"],
  start: List<(Text, F64)> = [("good", 1.0)],
  transition: List<(Text, F64)> = [("good", 1.0)],
  observation: List<(Text, F64)> = [("hum", 1.0)],
  reward: F64 = 1.0,
  discount: F64 = 0.9,
}

fn is_last(state: Str, action: Str) -> Bool { state == "worn" and action == "mend" }

fn verdict(draft: Draft) -> Text {
  sound = Draft {}
  _ = Model.new(
    states: draft.states,
    actions: draft.actions,
    observations: draft.observations,
    start: draft.start,
    transition: (s, a) => if is_last(s, a) { draft.transition } else { sound.transition },
    observation: (s, a) => if is_last(s, a) { draft.observation } else { sound.observation },
    reward: (s, a) => if is_last(s, a) { draft.reward } else { sound.reward },
    discount: draft.discount,
  ) catch e {
    return "{e}"
  }

  "accepted"
}

test "a sound model is accepted" {
  expect verdict(Draft { discount: each(0.0, 0.9, 0.999999), reward: -1e200 }) == "accepted"
}

test "each list needs an item, and can't repeat one" {
  expect verdict(Draft { states: [] }) == "the model has no states"
  expect verdict(Draft { actions: [] }) == "the model has no actions"
  expect verdict(Draft { observations: [] }) == "the model has no observations"
  expect verdict(Draft { actions: ["run", "run"] }) == "run is listed twice among the actions"
  expect verdict(Draft { states: ["good", "worn", "good"] })
    == "good is listed twice among the states"
  expect verdict(Draft { observations: ["hum", "hum"] })
    == "hum is listed twice among the observations"
}

test "the discount has to make an endless run of rewards add up" {
  discount = each(-0.1, 1.0, 2.0, F64.nan())
  expect verdict(Draft { discount })
    == "the discount is {discount}, but must be at least 0 and below 1"
}

test "a reward whose total would overflow is refused" {
  reward = each(F64.nan(), -F64.infinity(), 1e300)
  expect verdict(Draft { reward })
    == "the reward for mend in worn is {reward}, which can't be added up"
}

test "bad odds are reported with their place" {
  expect verdict(Draft { start: [("new", 1.0)] }) == "in the starting belief, new wasn't declared"
  expect verdict(Draft { transition: [("good", 0.5)] })
    == "in the transition for mend from worn, the probabilities add up to 0.5, and not to 1"

  expect verdict(Draft { observation: [("hum", -1.0)] })
    == "in the observations after mend ends in worn, hum has -1, which isn't a probability"
}
