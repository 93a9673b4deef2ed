// Saved bytes know an item by how it prints, so no two of a kind may print the same.
import pomdp { Model, ModelError, Policy, Updater }
import random

data Item { id: Int, label: Text }

Item is Shown {
  fn text(self) -> Text { @label }
}

fn items(labels: [Text]) -> List<Item> {
  List.filled_by(labels.size, id => Item { id, label: labels[id] })
}

fn idle(states: [Item], actions: [Item], observations: [Item]) -> Model<Item, Item, Item> {
  Model<Item, Item, Item>.new(
    states: states,
    actions: actions,
    observations: observations,
    start: [(states[0], 1.0)],
    transition: (state, _) => [(state, 1.0)],
    observation: (_, _) => [(observations[0], 1.0)],
    reward: (_, _) => 0.0,
    discount: 0.5,
  )
}

test "two states, actions or observations that both print as pump are refused" {
  (pumps, valve) = (items(["pump", "fan", "pump"]), items(["valve"]))
  expect idle(pumps, valve, valve) fails :declared_twice(:states, "pump")
  expect idle(valve, pumps, valve) fails :declared_twice(:actions, "pump")
  expect idle(valve, valve, pumps) fails :declared_twice(:observations, "pump")
}

test "a state and an action may print the same" {
  expect idle(items(["pump"]), items(["pump"]), items(["hum"])) succeeds
}

test "saved bytes never land on other items, however they print or are reordered" (seed: u32) {
  var rng = random.new(seed)
  names: List<Text> = ["", "a", "A", "aa", "a a", "b"]
  var lists = List.filled_by(3, _ => {
    items(List.filled_by(rng.between(1, 3), _ => names[rng.below(names.size)]))
  })

  before = lists
  saved_with = idle(lists[0], lists[1], lists[2]) catch ModelError(_) {
    expect lists.any(list => Set.of(list.map(item => item.label)).size < list.size)
    return
  }

  rng.shuffle(edit lists[rng.below(3)])
  reordered = idle(lists[0], lists[1], lists[2])
  var updater = Updater(reordered)
  belief = Updater(saved_with).save_belief()
  if lists[0] == before[0] {
    updater.restore_belief(belief)
    expect updater.probability(before[0][0]) == 1.0
  } else {
    expect updater.restore_belief(belief) fails :differs(:states)
  }

  policy = pomdp.solve(saved_with, max_backups: 0).policy.save()
  if lists == before {
    expect Policy.load(policy, reordered) succeeds
  } else {
    expect Policy.load(policy, reordered) fails :differs(_)
  }
}
