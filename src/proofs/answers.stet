part of answers

proof fn only_its_bits_are_right(case: Case, answer: Answer) {
  claim answer.is_right(case) == (answer is :bits(bits) and bits == case.bits)

  if answer is :bits(bits) {
    confirm.rounding_is_unique(case.format, case.number, bits, case.bits)
  }
}

// A case's answers may come in any order, and any number of times each.
pub proof fn repeats_and_order_change_nothing(case: Case, held: Answer, a: Answer, b: Answer) {
  claim held.worse(a, case).worse(a, case) == held.worse(a, case)
  claim held.worse(a, case).worse(b, case) == held.worse(b, case).worse(a, case)
}
