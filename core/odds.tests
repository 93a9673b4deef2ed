import random

fn chances(odds: [(Char, F64)]) -> List<(Size, F64)> {
  Declared.new(['a', 'b', 'c']).distribution(odds).map(chance => (chance.index, chance.probability))
}

test "outcomes are put in the declared order, without the impossible ones" {
  expect chances([('c', 0.25), ('b', 0.0), ('a', 0.75)]) == [(0, 0.75), (2, 0.25)]
}

test "an outcome that's listed twice gets both chances" {
  expect chances([('b', 0.25), ('a', 0.5), ('b', 0.25)]) == [(0, 0.5), (1, 0.5)]
}

test "the order in which odds are listed never changes a number" (seed: u32) {
  var rng = random.new(seed)
  weights = List.filled_by(rng.between(1, 12), _ => 1.0 - rng.float())
  var odds = weights.map(weight => (['a', 'b', 'c'][rng.below(3)], weight / weights.sum()))
  before = chances(odds)
  rng.shuffle(edit odds)
  expect chances(odds) == before
}

test "rounded probabilities are scaled to add up to 1" {
  thirds = chances([('a', 0.333333), ('b', 0.333333), ('c', 0.333333)])
  expect thirds.size == 3 and thirds.all(((_, third)) => third.is_near(1.0 / 3.0, 1e-15))
}

test "the smallest probability stays above 0 when it's scaled down" {
  tiny = each(5e-324, 1e-310, 1e-305)
  [_, (1, kept)] = chances([('a', each(1.0, 1.000009)), ('b', tiny)]) else panic("b was dropped")
  expect kept > 0.0 and (kept / tiny).is_near(1.0, 1e-5)
}

fn refusal(odds: [(Char, F64)]) -> OddsError? {
  _ = chances(odds) catch OddsError(e) { return e }
  none
}

test "odds that aren't a distribution are refused" {
  expect refusal([]) == :bad_total(0.0)
  expect refusal([('a', 0.5), ('b', 0.25)]) == :bad_total(0.75)
  expect refusal([('a', 1.0001)]) == :bad_total(1.0001)
  expect refusal([('a', F64.infinity())]) == :bad_total(F64.infinity())
  expect refusal([('a', 1e308), ('a', each(1e308, F64.infinity()))]) == :bad_total(F64.infinity())
  expect refusal([('a', 1.5), ('b', -0.5)]) == :bad_probability("b", -0.5)
  expect refusal([('a', 1.0), ('b', F64.nan())]) is :bad_probability("b", _)
  expect refusal([('a', 1.0), ('z', 0.0)]) == :undeclared("z")
}

test "the total may miss 1 by 0.00001 either way, and by no more" {
  expect refusal([('a', each(0.9999901, 1.0000099))]) is none
  total = each(0.9999899, 1.0000101)
  expect refusal([('a', total)]) == :bad_total(total)
}
