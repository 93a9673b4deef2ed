// Short digests of a model's parts, by which saved bytes recognize the model that they were for.
// What's hashed is spelled out here, since a change to it would refuse everything that's been
// saved.

import sha256 { Sha256 }

pub type Digest = [u8; 32]

// Two lists have the same digest if their items print the same, in the same order.
pub fn of_names<T: Shown>(items: [T]) -> Digest {
  var hash = Sha256.new()
  for item in items {
    name = "{item}"
    hash.add(u64(name.size).le_bytes())
    hash.add(name)
  }

  hash.digest()
}
