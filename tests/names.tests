// Saved bytes know an item by how it prints, so no two of a kind may print the same.
import pomdp { Model }

data Item { id: Int, label: Text }

Item is Shown {
  fn text(self) -> Text { @label }
}

fn items(labels: [Text]) -> List<Item> {
  List.filled_by(labels.size, id => Item { id, label: labels[id] })
}

fn idle(states: [Item], actions: [Item], observations: [Item]) -> Model<Item, Item, Item> {
  Model<Item, Item, Item>.new(
    states: states,
    actions: actions,
    observations: observations,
    start: [(states[0], 1.0)],
    transition: (state, _) => [(state, 1.0)],
    observation: (_, _) => [(observations[0], 1.0)],
    reward: (_, _) => 0.0,
    discount: 0.5,
  )
}

test "two states, actions or observations that both print as pump are refused" {
  (pumps, valve) = (items(["pump", "fan", "pump"]), items(["valve"]))
  expect idle(pumps, valve, valve) fails :declared_twice(:states, "pump")
  expect idle(valve, pumps, valve) fails :declared_twice(:actions, "pump")
  expect idle(valve, valve, pumps) fails :declared_twice(:observations, "pump")
}

test "a state and an action may print the same" {
  expect idle(items(["pump"]), items(["pump"]), items(["hum"])) succeeds
}
