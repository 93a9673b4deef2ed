// Short digests of a model's parts, by which saved bytes recognize the model that they were for.
// What's hashed is spelled out here, since a change to it would refuse everything that's been
// saved.

import sha256 { Sha256 }
import ./odds { Distribution }

pub type Digest = [u8; 32]

// Two lists have the same digest if their items print the same, in the same order.
pub fn of_names<T: Shown>(items: [T]) -> Digest {
  var hash = Sha256.new()
  for item in items {
    name = "{item}"
    hash.add(u64(name.size).le_bytes())
    hash.add(name)
  }

  hash.digest()
}

pub fn of_numbers(numbers: [F64]) -> Digest {
  var hash = Sha256.new()
  for number in numbers { add_number(edit hash, number) }
  hash.digest()
}

// A Distribution is in the declared order and has no zeros, however the user listed it.
pub fn of_odds(rows: [Distribution]) -> Digest {
  var hash = Sha256.new()
  for row in rows {
    hash.add(u64(row.size).le_bytes())
    for chance in row {
      hash.add(u64(chance.index).le_bytes())
      add_number(edit hash, chance.probability)
    }
  }

  hash.digest()
}

// A cost of 0 is often written as a reward of -0, which is the same number with other bits.
fn add_number(edit hash: Sha256, number: F64) {
  hash.add((if number == 0.0 { 0.0 } else { number }).bits().le_bytes())
}
