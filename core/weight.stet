// A positive number that never rounds to 0, however small it gets.

import bytes { Bytes }

pub const smallest_float = 5e-324

// Stands for fraction * 2^exponent, where the fraction is at least 0.5 and below 1.
pub type Weight { fraction: F64, exponent: Int }

pub Weight is Bytes

pub fn Weight.new(positive: F64) -> Weight { scaled(positive, 0) }

pub fn Weight.times(self, other: Weight) -> Weight {
  scaled(@fraction * other.fraction, @exponent + other.exponent)
}

pub fn Weight.over(self, other: Weight) -> Weight {
  scaled(@fraction / other.fraction, @exponent - other.exponent)
}

pub fn Weight.plus(self, other: Weight) -> Weight {
  top = max(@exponent, other.exponent)
  scaled(@fraction.ldexp(@exponent - top) + other.fraction.ldexp(other.exponent - top), top)
}

// Returns the nearest float that's above 0, since a probability of 0 would mean impossible.
pub fn Weight.float(self) -> F64 {
  claim result > 0.0

  nearest = @fraction.ldexp(@exponent)
  if nearest > 0.0 { nearest } else { smallest_float }
}

fn scaled(positive: F64, exponent: Int) -> Weight {
  (fraction, shift) = positive.frexp()
  Weight { fraction, exponent: exponent + shift }
}
