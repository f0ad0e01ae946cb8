// Exact fractions of any size, for shares, amounts and prices.

import big { Nat }

// A number that's 0 or more. It's kept in lowest terms, so `==` compares values.
pub type Fraction { pub readonly numerator: Nat, pub readonly denominator: Nat }
  claim @denominator.value() > 0

Fraction is Equal

// Prints as "3/4", or as "3" if it's whole.
pub Fraction is Shown {
  fn text(self) -> Text {
    if @denominator.to_u64() == 1 { "{@numerator}" } else { "{@numerator}/{@denominator}" }
  }
}

// Whether this is the number `numerator / denominator`.
pub spec fn Fraction.is_ratio(self, numerator: Int, denominator: Int) -> Bool {
  denominator > 0 and @numerator.value() * denominator == numerator * @denominator.value()
}

pub spec fn Fraction.is_at_most(self, other: Fraction) -> Bool {
  @numerator.value() * other.denominator.value() <= other.numerator.value() * @denominator.value()
}

// Claims only have whole numbers. So to add fractions up, they count each in units of `1 / scale`,
// for a scale at which all of them are whole.
pub spec fn Fraction.is_whole_at(self, scale: Int) -> Bool { @is_ratio(@units(scale), scale) }

pub spec fn Fraction.units(self, scale: Int) -> Int {
  @numerator.value() * scale / @denominator.value()
}

pub proof fn units_of_ratio(fraction: Fraction, units: Int, scale: Int) {
  require fraction.is_ratio(units, scale)
  claim fraction.is_whole_at(scale) and fraction.units(scale) == units
}

// Either way of writing the fraction gives the same answer to whether it's at least `a / b`.
pub proof fn ratio_compares_alike(fraction: Fraction, units: Int, scale: Int, a: Int, b: Int) {
  require fraction.is_ratio(units, scale)
  claim (a * fraction.denominator.value() <= fraction.numerator.value() * b)
    == (a * scale <= units * b)
}

// A fraction that's only for proofs, so it needn't be in lowest terms.
pub spec fn ratio(numerator: Nat, denominator: Nat) -> Fraction {
  require denominator.value() > 0
  claim result.is_ratio(numerator.value(), denominator.value())

  Fraction { numerator, denominator }
}

pub fn Fraction.new(numerator: Int, denominator: Int = 1) -> Fraction {
  require numerator >= 0, denominator > 0
  claim result.is_ratio(numerator, denominator)

  Fraction.from_nats(nat(numerator), nat(denominator))
}

pub fn Fraction.from_nats(numerator: Nat, denominator: Nat) -> Fraction {
  require not denominator.is_zero()
  claim result.is_ratio(numerator.value(), denominator.value())

  common = numerator.gcd(denominator)
  Fraction {
    numerator: divide_exactly(numerator, common),
    denominator: divide_exactly(denominator, common),
  }
}

// Nothing is proved about `gcd`, so this looks at the remainder.
fn divide_exactly(number: Nat, divisor: Nat) -> Nat {
  claim result.value() * divisor.value() == number.value()

  division = number.div_rem(divisor) else panic("a common divisor isn't 0")
  if not division.remainder.is_zero() { panic("a common divisor leaves no remainder") }
  division.quotient
}

// The fraction has to be whole at this scale.
internal fn Fraction.to_units(self, scale: Nat) -> Nat {
  claim result.value() == @units(scale.value())

  divide_exactly(@numerator.mul(scale), @denominator)
}

pub fn Fraction.is_zero(self) -> Bool { @numerator.is_zero() }

// Returns -1, 0 or 1, as this is less than, equal to or greater than `other`.
pub fn Fraction.compare(self, other: Fraction) -> Int {
  claim (result <= 0) == @is_at_most(other)
  claim (result >= 0) == other.is_at_most(self)

  @numerator.mul(other.denominator).compare(other.numerator.mul(@denominator))
}

pub fn Fraction.add(self, other: Fraction) -> Fraction {
  claim result.is_ratio(
    @numerator.value() * other.denominator.value() + other.numerator.value() * @denominator.value(),
    @denominator.value() * other.denominator.value(),
  )

  numerator = @numerator.mul(other.denominator).add(other.numerator.mul(@denominator))
  Fraction.from_nats(numerator, @denominator.mul(other.denominator))
}

// Returns this minus `other`, or none if `other` is larger.
pub fn Fraction.checked_sub(self, other: Fraction) -> Fraction? {
  claim (result is not none) == other.is_at_most(self)
  claim if result is some(difference) {
    difference.is_ratio(
      @numerator.value() * other.denominator.value()
        - other.numerator.value() * @denominator.value(),
      @denominator.value() * other.denominator.value(),
    )
  }

  numerator = try @numerator.mul(other.denominator).checked_sub(other.numerator.mul(@denominator))
  Fraction.from_nats(numerator, @denominator.mul(other.denominator))
}

pub fn Fraction.mul(self, other: Fraction) -> Fraction {
  claim result.is_ratio(
    @numerator.value() * other.numerator.value(),
    @denominator.value() * other.denominator.value(),
  )

  Fraction.from_nats(@numerator.mul(other.numerator), @denominator.mul(other.denominator))
}

// Returns the nearest float, which is infinity for a number that's too large for one.
pub fn Fraction.to_float(self) -> F64 {
  @numerator.to_integer().divide_to_float(@denominator.to_integer()) else F64.infinity()
}

// Returns the largest fraction with this many decimal places that isn't above `fraction`.
pub fn round_down(fraction: Fraction, places: Size) -> Fraction {
  claim result.is_ratio(fraction.units(big.power(10, places)), big.power(10, places))
  claim result.is_at_most(fraction)

  scale = nat(10).pow(places)
  division =
    fraction.numerator.mul(scale).div_rem(fraction.denominator) else panic("a denominator isn't 0")
  Fraction.from_nats(division.quotient, scale)
}

// Rounds up.
pub fn ceil_div(number: Nat, divisor: Nat) -> Nat {
  require not divisor.is_zero()
  claim (result.value() - 1) * divisor.value() < number.value() <= result.value() * divisor.value()

  division = number.div_rem(divisor) else panic("the divisor isn't 0")
  if division.remainder.is_zero() { division.quotient } else { division.quotient.add(nat(1)) }
}

pub fn nat(number: i128) -> Nat {
  require number >= 0
  claim result.value() == number

  big.Integer.from_i128(number).magnitude
}
