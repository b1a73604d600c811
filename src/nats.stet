// Shorthand for big whole numbers.
import big { Nat }

pub fn one() -> Nat { Nat.from_u64(1) }
pub fn ten_to(exponent: Size) -> Nat { Nat.from_u64(10).pow(exponent) }
pub fn minus_one(n: Nat) -> Nat { n.checked_sub(one()) else panic("the number is positive") }

pub fn quotient(dividend: Nat, divisor: Nat) -> Nat {
  division = dividend.div_rem(divisor) else panic("a divisor is positive")
  take division.quotient
}

pub fn ends_in_zero(n: Nat) -> Bool {
  claim result == (n.value() % 10 == 0)

  quotient(n, Nat.from_u64(10)).mul(Nat.from_u64(10)).compare(n) == 0
}
