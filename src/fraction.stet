// Exact fractions of any size, in lowest terms.
import big { Nat }

pub type Fraction { numerator: Nat, denominator: Nat }

pub fn zero() -> Fraction {
  Fraction { numerator: Nat.zero(), denominator: Nat.from_u64(1) }
}

pub fn one_in(denominator: Nat) -> Fraction { Fraction { numerator: Nat.from_u64(1), denominator } }

pub fn Fraction.plus(self, other: Fraction) -> Fraction {
  numerator = @numerator.mul(other.denominator).add(other.numerator.mul(@denominator))
  denominator = @denominator.mul(other.denominator)
  common = numerator.gcd(denominator)
  Fraction { numerator: quotient(numerator, common), denominator: quotient(denominator, common) }
}

// Returns this fraction of a number, rounded down. The fraction mustn't be over 1.
pub fn Fraction.part_of(self, whole: u64) -> u64 {
  quotient(Nat.from_u64(whole).mul(@numerator), @denominator).to_u64()
    else panic("a part is no larger than the whole")
}

pub fn Fraction.written(self) -> Text {
  if @denominator == Nat.from_u64(1) { "{@numerator}" } else { "{@numerator}/{@denominator}" }
}

// This is only close, so it's for drawing and sorting.
pub fn Fraction.percent(self) -> F64 {
  @numerator.to_integer().mul_int(100).divide_to_float(@denominator.to_integer())
    else panic("a denominator isn't 0")
}

fn quotient(dividend: Nat, divisor: Nat) -> Nat {
  dividend.div_rem(divisor)?.quotient else panic("a denominator isn't 0")
}

expect one_in(Nat.from_u64(6)).plus(one_in(Nat.from_u64(10))).written() == "4/15"
expect one_in(Nat.from_u64(2)).plus(one_in(Nat.from_u64(2))).written() == "1"
expect zero().written() == "0"
expect one_in(Nat.from_u64(3)).part_of(200) == 66
