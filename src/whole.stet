// Whole prices come in two types. An i128 is several times faster, and is enough for rough prices.
// The best prices can be of any length.

import big { Integer, Nat }
import ./fraction { nat }
import ./tree { PathCost }

// This leaves room in an i128 to add up a path's prices.
pub const short_bits = 100

pub fn bit_length(prices: [Integer]) -> Int {
  prices.map(price => price.magnitude.bit_length()).max() else 0
}

// Returns none if some price is too long.
pub fn to_short(prices: [Integer]) -> List<i128>? {
  if bit_length(prices) > short_bits { return none }
  prices.map(price => price.to_i128() else panic("it's short enough"))
}

pub trait Whole: PathCost {
  spec exact(self) -> Int
  one() -> Self
  minus(self, other: Self) -> Self
  absolute(self) -> Self

  // It mustn't be negative.
  to_nat(self) -> Nat
}

pub spec fn values<Price: Whole>(prices: [Price]) -> [Int] { prices.map(price => price.exact()) }

i128 is Whole {
  spec fn exact(self) -> Int { self }
  fn one() -> i128 { 1 }
  fn minus(self, other: i128) -> i128 { self - other }
  fn absolute(self) -> i128 { max(self, -self) }
  fn to_nat(self) -> Nat { nat(self) }
}

Integer is Whole {
  spec fn exact(self) -> Int { @value() }
  fn one() -> Integer { Integer.from_int(1) }
  fn minus(self, other: Integer) -> Integer { @sub(other) }
  fn absolute(self) -> Integer { @abs() }
  fn to_nat(self) -> Nat {
    if @negative { panic("it isn't negative") } else { @magnitude }
  }
}

// The same prices, or nearly the same ratios if some price is too long.
pub fn as_short(rough: [Integer]) -> List<i128> {
  to_short(rough) else (to_short(shortened(rough, short_bits)) else panic("it's short enough"))
}

// Whole numbers in the same ratios, in lowest terms. The best prices are then usually short.
pub fn in_lowest_terms(prices: [Integer]) -> List<Integer> {
  var common = Nat.zero()
  for price in prices { common = common.gcd(price.magnitude) }
  if common.is_zero() { return prices }
  divisor = common.to_integer()
  prices.map(price => (price.div_rem_floor(divisor) else panic("it isn't 0")).quotient)
}

// Rounds prices that are longer than this down to nearly the same ratios.
pub fn shortened(prices: [Integer], bits: Size) -> List<Integer> {
  excess = bit_length(prices) - bits
  prices.map(price => price.shr(excess))
}
