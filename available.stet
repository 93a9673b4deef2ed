// Reads the user's list of the actions that are available for one decision.

import ./core/odds { Declared }

pub type AvailableError = none_available | undeclared_action(Text)

pub AvailableError is Shown {
  fn text(self) -> Text {
    match self {
      :none_available => "the list of available actions is empty"
      :undeclared_action(name) => "{name} is listed as available, but the model doesn't have it"
    }
  }
}

// Returns the position of each available action, once, in the order they were declared.
internal fn positions_of<Action: Key + Copy + Owned + Shown>(
  available: [Action],
  declared: Declared<Action>,
) -> List<Size> fails AvailableError {
  if available.is_empty() { fail :none_available }

  var is_listed = List.filled(declared.items.size, false)
  for action in available {
    position = declared.position(action) else fail :undeclared_action("{action}")
    is_listed[position] = true
  }

  var positions = List<Size>()
  for position in 0..is_listed.size {
    if is_listed[position] { positions.push(position) }
  }

  positions
}
