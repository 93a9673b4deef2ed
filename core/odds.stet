// Turns the user's own values into positions, and their odds into checked distributions.

import math

// Probabilities may miss a total of 1 by this much, so that 0.333333 can stand for a third.
const total_tolerance = 1e-5

// A total can be this far from that of the decimals that were written. It's rounded three times, by
// half an epsilon each: as they become floats, as an item's repeats are added, and as all are.
const total_rounding = 2.0 * F64.epsilon()

// The probability of the state or observation that was declared at this position.
pub data Chance { index: Size, probability: F64 }

// Has only the outcomes that are possible, each of them once, in the order they were declared.
pub type Distribution = List<Chance>

// Returns the expected value, given a value for each position.
pub fn mean(odds: Distribution, values: [F64]) -> F64 {
  odds.sum(chance => chance.probability * values[chance.index])
}

pub type OddsError = undeclared(Text) | bad_probability(Text, F64) | bad_total(F64)

pub OddsError is Shown {
  fn text(self) -> Text {
    match self {
      :undeclared(name) => "{name} wasn't declared"
      :bad_probability(name, value) => "{name} has {value}, which isn't a probability"
      :bad_total(total) => "the probabilities add up to {total}, and not to 1"
    }
  }
}

// The states, the actions or the observations of a model, in the order they were declared.
pub type Declared<T: Key + Copy + Owned + Shown> {
  pub readonly items: List<T>,
  positions: Map<T, Size>,
}
  claim every position, item in @items { @positions.get(item) == position }
  claim every item, position in @positions { position < @items.size and @items[position] == item }

pub data Repeated { name: Text }

// Saved bytes know an item by how it prints, so one that prints like another counts as a repeat.
pub fn Declared.new(items: [T]) -> Declared<T> {
  claim fails == has_repeat(items)
  claim if succeeds { identical(result.items, items) }

  var positions = Map<T, Size>(), names = Set<Text>()
  for position, item in items {
    invariant every known, earlier in positions { earlier < position and items[earlier] == known }
    invariant every known in names {
      any earlier in 0..position { "{items[earlier]}" == known }
    }

    invariant every earlier in 0..position { names.has("{items[earlier]}") }

    name = "{item}"
    if positions.has(item) or names.has(name) { fail Repeated { name } }
    names.add(name)
    positions[item] = position
  }

  Declared { items: copy items, positions }
}

pub spec fn has_repeat<T: Equal + Shown>(items: [T]) -> Bool {
  any later in 0..items.size {
    any earlier in 0..later {
      items[earlier] == items[later] or "{items[earlier]}" == "{items[later]}"
    }
  }
}

pub fn Declared.position(self, item: T) -> Size? {
  claim (result is none) == not @items.has(item)
  claim if result is some(position) { position < @items.size and @items[position] == item }

  try @positions.get(item)
}

// An item that's left out has no chance, and one that's listed twice has the sum of its chances.
// The sums are exact, so the order of the list never changes a number.
pub fn Declared.distribution(self, odds: [(T, F64)]) -> Distribution {
  claim if succeeds { @stands_for(result, odds) and is_well_formed(odds, @items) }
  claim if is_well_formed(odds, @items) { succeeds or fails OddsError.bad_total(_) }

  var possible = Map<Size, F64>(), repeats = Map<Size, List<F64>>()
  for at, (item, probability) in odds {
    invariant every kept, _ in possible { kept < @items.size and is_possible(odds, @items[kept]) }
    invariant every entry in odds[..at] {
      entry.1 >= 0.0
        and @position(entry.0) is some(known)
        and (possible.has(known) or not entry.1 > 0.0)
    }

    index = @position(item) else fail OddsError.undeclared("{item}")
    if not probability >= 0.0 { fail OddsError.bad_probability("{item}", probability) }
    if probability == 0.0 { continue }
    edit first = possible.get_or_insert(index, 0.0)
    if first == 0.0 {
      first = probability
    } else {
      repeats.get_or_insert(index, [first]).push(probability)
    }
  }

  for index, edit sum in possible {
    if repeats.get(index) is some(parts) { sum = math.exact_sum(parts) }
  }

  total = math.exact_sum(possible.values())
  if not total.is_near(1.0, total_tolerance + total_rounding) { fail OddsError.bad_total(total) }

  chances = possible
    .map((index, probability) => Chance { index, probability: probability / total })
    .sorted_by(chance => chance.index)

  prove every chance in chances { possible.has(chance.index) }
  prove every index, _ in possible { includes(chances, index) }
  prove every index, item in @items { possible.has(index) == is_possible(odds, item) }
  chances
}

// The distribution has each item that the odds give any chance, however small, and no other.
pub spec fn Declared.stands_for(self, distribution: Distribution, odds: [(T, F64)]) -> Bool {
  (every chance in distribution { chance.index < @items.size })
    and every index, item in @items { includes(distribution, index) == is_possible(odds, item) }
}

pub spec fn includes(distribution: Distribution, index: Int) -> Bool {
  any chance in distribution { chance.index == index }
}

pub spec fn is_possible<T: Equal + Exact>(odds: [(T, F64)], item: T) -> Bool {
  any entry in odds { entry.0 == item and entry.1 > 0.0 }
}

// Each item was declared, and no probability is negative or NaN.
pub spec fn is_well_formed<T: Equal + Exact>(odds: [(T, F64)], declared: [T]) -> Bool {
  every entry in odds { declared.has(entry.0) and entry.1 >= 0.0 }
}
