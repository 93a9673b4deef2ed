// Reads the user's list of the actions that are available for one decision.

import ./core/odds { Declared }

pub type AvailableError = none_available | undeclared_action(Text)

pub AvailableError is Shown {
  fn text(self) -> Text {
    match self {
      :none_available => "the list of available actions is empty"
      :undeclared_action(name) => "{name} is listed as available, but the model doesn't have it"
    }
  }
}

// Returns the position of each available action, once, in the order they were declared.
internal fn positions_of<Action: Key + Copy + Owned + Shown>(
  available: [Action],
  declared: Declared<Action>,
) -> List<Size> fails AvailableError {
  claim succeeds == is_usable(available, declared.items)
  claim fails :none_available == available.is_empty()
  claim if available.first_where(action => not declared.items.has(action)) is some(first) {
    fails :undeclared_action(name) and name == "{first}"
  }

  claim if succeeds { result.size > 0 }
  claim if succeeds {
    every position in result {
      position < declared.items.size and available.has(declared.items[position])
    }
  }

  claim if succeeds {
    every position, action in declared.items {
      if available.has(action) { result.has(position) }
    }
  }

  claim if succeeds {
    every later, position in result {
      every earlier in 0..later { result[earlier] < position }
    }
  }

  claim if succeeds and declared.items.all(action => available.has(action)) {
    result.size == declared.items.size and every i, position in result { position == i }
  }

  if available.is_empty() { fail :none_available }

  var is_listed = List.filled(declared.items.size, false)
  for at, action in available {
    invariant is_listed.size == declared.items.size
    invariant every known, item in declared.items { is_listed[known] == available[..at].has(item) }

    position = declared.position(action) else fail :undeclared_action("{action}")
    is_listed[position] = true
  }

  var positions = List<Size>()
  for position in 0..is_listed.size {
    invariant every kept in positions { kept < position and is_listed[kept] }
    invariant every earlier in 0..position {
      if is_listed[earlier] { positions.has(earlier) }
    }

    invariant if is_listed.all(listed => listed) {
      positions.size == position and every i, kept in positions { kept == i }
    }

    if is_listed[position] { positions.push(position) }
  }

  positions
}

// The list has an action, and each of its actions was declared.
internal spec fn is_usable<Action: Equal + Exact>(available: [Action], declared: [Action]) -> Bool {
  available.size > 0 and every action in available { declared.has(action) }
}
