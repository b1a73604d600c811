// The report on an exam: a row for each case that failed, and a summary.
part of exam

const header = "# decimal\texpected\tanswer\tkind\tprecision\n"

spec fn failure_rows(questions: [Question]) -> [u8] {
  questions.flat_map(question => if question.is_right() { [] } else { question.row().bytes })
}

pub fn Exam.report(self) -> Text {
  // There's a row for each case that failed, in the order of the cases, and for no other.
  claim if @is_passed() {
    result == @summary()
  } else {
    result == header.bytes + failure_rows(@questions.values()) + @summary().bytes
  }

  if @is_passed() { return @summary() }
  var report: Text = header
  spec var done = 0
  for _, question in @questions {
    invariant report == header.bytes + failure_rows(@questions.values()[..done])

    spec done += 1
    if not question.is_passed() { report.add(question.row()) }
  }

  report.add(@summary())
  report
}

fn Exam.summary(self) -> Text {
  spec wrong = @questions.values().count(question => not question.is_right())
  claim result.starts_with("# {wrong} of {@questions.size} ")

  failed = @questions.count((_, question) => not question.is_passed())
  noun = if @questions.size == 1 { "case" } else { "cases" }
  var summary = "# {failed} of {@questions.size} {noun} failed\n"
  if @questions.filter_map((_, question) => question.missed_precision()).min() is some(least) {
    summary.add("# the easiest near miss that was rounded wrongly demanded {least} bits\n")
  }

  summary
}

// An answer that's missing or unreadable says nothing about the parser's precision.
fn Question.missed_precision(self) -> Int? {
  if @answer is :bits(_) and not @is_passed() { @case.precision() } else { none }
}

fn Question.row(self) -> Text {
  // The row names its decimal first, and the precision that it demanded last.
  claim result.starts_with("{@case.number}\t")
  claim match @case.precision() {
    some(bits) => result.ends_with("\t{bits}\n")
    none => result.ends_with("\texact\n")
  }

  format = @case.format
  answer: Text = match @answer {
    :missing => "missing"
    :unreadable => "unreadable"
    :bits(bits) => format.hex(bits)
  }

  precision: Text = if @case.precision() is some(bits) { "{bits}" } else { "exact" }
  "{@case.number}\t{format.hex(u64(@case.bits))}\t{answer}\t{@case.kind.label}\t{precision}\n"
}
