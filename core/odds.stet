// Turns the user's own values into positions, and their odds into checked distributions.

import math

// Probabilities may miss a total of 1 by this much, so that 0.333333 can stand for a third.
const total_tolerance = 1e-5

// The probability of the state or observation that was declared at this position.
pub data Chance { index: Size, probability: F64 }

// Has only the outcomes that are possible, each of them once, in the order they were declared.
pub type Distribution = List<Chance>

// Returns the expected value, given a value for each position.
pub fn mean(odds: Distribution, values: [F64]) -> F64 {
  odds.sum(chance => chance.probability * values[chance.index])
}

pub type OddsError = undeclared(Text) | bad_probability(Text, F64) | bad_total(F64)

pub OddsError is Shown {
  fn text(self) -> Text {
    match self {
      :undeclared(name) => "{name} wasn't declared"
      :bad_probability(name, value) => "{name} has {value}, which isn't a probability"
      :bad_total(total) => "the probabilities add up to {total}, and not to 1"
    }
  }
}

// The states, the actions or the observations of a model, in the order they were declared.
pub type Declared<T: Key + Copy + Owned + Shown> {
  pub readonly items: List<T>,
  positions: Map<T, Size>,
}

pub data Repeated { name: Text }

pub fn Declared.new(items: [T]) -> Declared<T> {
  var positions = Map<T, Size>()
  for position, item in items {
    if positions.has(item) { fail Repeated { name: "{item}" } }
    positions[item] = position
  }

  Declared { items: copy items, positions }
}

pub fn Declared.position(self, item: T) -> Size? { try @positions.get(item) }

// An item that's left out has no chance, and one that's listed twice has the sum of its chances.
pub fn Declared.distribution(self, odds: [(T, F64)]) -> Distribution {
  var possible = Map<Size, F64>()
  for (item, probability) in odds {
    index = @position(item) else fail OddsError.undeclared("{item}")
    if not probability >= 0.0 { fail OddsError.bad_probability("{item}", probability) }
    if probability > 0.0 { possible.get_or_insert(index, 0.0) += probability }
  }

  total = math.exact_sum(possible.values())
  if not total.is_near(1.0, total_tolerance) { fail OddsError.bad_total(total) }

  possible
    .map((index, probability) => Chance { index, probability: probability / total })
    .sorted_by(chance => chance.index)
}
