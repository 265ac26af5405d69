// Exact fractions of any size, in lowest terms.
import big { Nat }

pub type Fraction { numerator: Nat, denominator: Nat }
  claim @denominator.value() > 0

pub spec fn Fraction.above(self) -> Int { @numerator.value() }
pub spec fn Fraction.below(self) -> Int { @denominator.value() }

// Whether this is as much as `parts` out of `whole`.
pub spec fn Fraction.comes_to(self, parts: Int, whole: Int) -> Bool {
  @above() * whole == parts * @below()
}

pub spec fn spelled(above: Int, below: Int) -> [u8] {
  if below == 1 {
    signed_decimal(above)
  } else {
    signed_decimal(above) + "/".bytes + signed_decimal(below)
  }
}

pub fn zero() -> Fraction {
  Fraction { numerator: Nat.zero(), denominator: Nat.from_u64(1) }
}

pub fn one_in(denominator: Nat) -> Fraction {
  require not denominator.is_zero()

  Fraction { numerator: Nat.from_u64(1), denominator }
}

pub fn Fraction.plus(self, other: Fraction) -> Fraction {
  claim is_sum(result, self, other)

  numerator = @numerator.mul(other.denominator).add(other.numerator.mul(@denominator))
  reduced(numerator, @denominator.mul(other.denominator))
}

pub spec fn is_sum(sum: Fraction, a: Fraction, b: Fraction) -> Bool {
  sum.comes_to(a.above() * b.below() + b.above() * a.below(), a.below() * b.below())
}

// Over a common denominator, a sum's numerator is the sum of the numerators.
pub proof fn parts_add(
  sum: Fraction,
  a: Fraction,
  b: Fraction,
  a_parts: Int,
  b_parts: Int,
  whole: Int,
) {
  require is_sum(sum, a, b) and a.comes_to(a_parts, whole) and b.comes_to(b_parts, whole)
  claim sum.comes_to(a_parts + b_parts, whole)

  scale = a.below() * b.below()
  prove sum.above() * whole * scale == (a_parts + b_parts) * sum.below() * scale
}

// The library doesn't prove its gcd, so that's checked to be a common divisor.
fn reduced(numerator: Nat, denominator: Nat) -> Fraction {
  proved require denominator.value() > 0
  claim result.comes_to(numerator.value(), denominator.value())

  common = numerator.gcd(denominator)
  Fraction {
    numerator: exact_quotient(numerator, common),
    denominator: exact_quotient(denominator, common),
  }
}

// Returns this fraction of a number, rounded down. The fraction mustn't be over 1.
pub fn Fraction.part_of(self, whole: u64) -> u64 {
  claim result == whole * @above() / @below()

  quotient(Nat.from_u64(whole).mul(@numerator), @denominator).to_u64()
    else panic("a part is no larger than the whole")
}

pub fn Fraction.written(self) -> Text {
  claim result.bytes == spelled(@above(), @below())

  if @denominator.to_u64() == 1 { return @numerator.decimal() }
  "{@numerator.decimal()}/{@denominator.decimal()}"
}

// This is only close, so it's for drawing and sorting.
pub fn Fraction.percent(self) -> F64 {
  @numerator.to_integer().mul_int(100).divide_to_float(@denominator.to_integer())
    else panic("a denominator isn't 0")
}

fn quotient(dividend: Nat, divisor: Nat) -> Nat {
  dividend.div_rem(divisor)?.quotient else panic("a denominator isn't 0")
}

fn exact_quotient(dividend: Nat, divisor: Nat) -> Nat {
  claim result.value() * divisor.value() == dividend.value()

  division = dividend.div_rem(divisor) else panic("a common divisor isn't 0")
  if not division.remainder.is_zero() { panic("a common divisor leaves no remainder") }
  division.quotient
}

expect one_in(Nat.from_u64(6)).plus(one_in(Nat.from_u64(10))).written() == "4/15"
expect one_in(Nat.from_u64(2)).plus(one_in(Nat.from_u64(2))).written() == "1"
expect zero().written() == "0"
expect one_in(Nat.from_u64(3)).part_of(200) == 66
