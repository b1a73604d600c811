// A parser's answer to a case, and which of several answers counts.
must only panic explicitly

import ./cases { Case }
import ./confirm

part proofs/answers

// An answer is unreadable if it isn't a bit pattern, as when the parser rejected the decimal.
pub type Answer = missing | unreadable | bits(u64)

// This goes by the decimal alone, and not by the bits that the case expects.
pub spec fn Answer.is_right(self, case: Case) -> Bool {
  self is :bits(bits) and confirm.is_rounding(case.format, case.number, bits)
}

pub fn Answer.worse(self, other: Answer, case: Case) -> Answer {
  claim result == self or result == other
  claim (result == :missing) == (self == :missing and other == :missing)

  // An answer that's wrong or unreadable is never made up for, by an earlier one or a later one.
  claim if result.is_right(case) {
    (self == :missing or @is_right(case)) and (other == :missing or other.is_right(case))
  }

  proof only_its_bits_are_right(case, self)
  proof only_its_bits_are_right(case, other)
  if other.severity(case) > @severity(case) { other } else { self }
}

// A right answer can't hide one that fails, and wrong bits say more than `unreadable` does. No two
// answers are level, so their order in the file doesn't matter.
fn Answer.severity(self, case: Case) -> i128 {
  match self {
    :missing => 0
    :bits(bits) if bits == case.bits => 1
    :unreadable => 2
    :bits(bits) => 3 + i128(bits)
  }
}
