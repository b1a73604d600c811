// Marks a parser's answers to a file of cases.
must only panic explicitly

import ./answers { Answer }
import ./cases { Case }
import ./confirm
import ./decimals
import ./lines { Problem, WholeLine, is_ignored, spelled_answer }

part report

// The answer is the worst that the case has been given.
data Question { case: Case, answer: Answer }

// The questions are found by their decimals' text, and stay in the order of their first lines.
pub type Exam { questions: Map<Text, Question> = Map() }
  claim every text, question in @questions { decimals.parse(text) == question.case.number }

pub fn Exam.new() -> Exam { Exam {} }

pub fn Exam.read_case(edit self, line: WholeLine) {
  // No case is skipped or replaced, and none starts out with an answer.
  spec spelled = line.text.word_list()
  claim if succeeds and not is_ignored(line.text) {
    spelled is [text, hex, ..]
      and @questions.get(text) is some(question)
      and question.case.format.hex_digits() == hex.size
      and hex.parse_digits(16) == question.case.bits
      and @questions.size == old @questions.size + if (old @questions).has(text) { 0 } else { 1 }
  }

  claim every text, question in old @questions { @questions.get(text) == question }
  claim every text, question in @questions {
    (old @questions).has(text) or question.answer == :missing
  }

  // A case that's listed again changes nothing, not even the order.
  claim if spelled.first() is some(text) and (old @questions).has(text) {
    identical(self, old self)
  }

  if is_ignored(line.text) { return }
  [text, hex, ..] = line.text.words().list() else fail Problem.not_a_case
  case = lines.parse_case(text, hex)
  format = case.format
  spec listed = case.bits
  first = @questions.get_or_insert(text, Question { case, answer: :missing })

  // In another format it's another case, and an answer doesn't say which of the two it's for.
  if first.case.format != format { fail Problem.two_formats }
  proof confirm.rounding_is_unique(format, first.case.number, listed, first.case.bits)
}

pub fn Exam.read_answer(edit self, line: Str) {
  // A line can only change the answer of the decimal that it names.
  spec spelled = line.word_list()
  claim @questions.size == old @questions.size
  claim every text, earlier in old @questions {
    @questions.get(text) is some(now)
      and now.case == earlier.case
      and (now.answer == earlier.answer or (spelled.first() is some(word) and word == text))
  }

  // An answer for a case is never refused. It's the value of the bits on the line, and the case
  // keeps the worse of it and the one that it had.
  claim if not is_ignored(line)
      and spelled.first() is some(text)
      and (old @questions).get(text) is some(earlier) {
    succeeds
      and @questions.get(text) is some(now)
      and now.answer
        == earlier.answer.worse(spelled_answer(earlier.case.format, spelled), earlier.case)
  }

  if is_ignored(line) { return }
  words = line.words().list()
  edit question = @questions.get(words[0]) else fail Problem.unknown_case
  answer = lines.parse_answer(question.case.format, words)
  question.answer = question.answer.worse(answer, question.case)
}

spec fn Question.is_right(self) -> Bool { @answer.is_right(@case) }

fn Question.is_passed(self) -> Bool {
  claim result == @is_right()

  :bits(bits) = @answer else return false
  proof confirm.rounding_is_unique(@case.format, @case.number, bits, @case.bits)
  bits == @case.bits
}

pub fn Exam.is_empty(self) -> Bool { @questions.is_empty() }

pub fn Exam.is_passed(self) -> Bool {
  // A parser passes if it rounded every case correctly, and never otherwise.
  claim result == every _, question in @questions { question.is_right() }

  @questions.all((_, question) => question.is_passed())
}
