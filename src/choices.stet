// A choice of whole numbers on the command line, such as `-5..5,23`.

// It includes both of its ends.
pub data Span { low: i32, high: i32 } where low <= high

pub data Choice { spans: List<Span> }

pub Choice is Shown, FromText {
  misfit = "has to be numbers or rising ranges, such as 15..17,19"

  fn text(self) -> Text { @spans.map(span => "{span.low}..{span.high}").join(",") }

  fn read(text: Str) -> Choice? {
    var spans = List<Span>()
    for part in text.split(',') {
      (first, last) = part.cut_text("..")
      low = try i32.of(try first.to_int())
      high = try i32.of(try (last else first).to_int())
      if low > high { return none }
      spans.push(Span { low, high })
    }

    Choice { spans }
  }
}

pub fn Choice.between(low: i32, high: i32) -> Choice {
  require low <= high

  Choice { spans: [Span { low, high }] }
}

pub fn Choice.is_within(self, low: Int, high: Int) -> Bool {
  @spans.all(span => low <= span.low and span.high <= high)
}

pub spec fn Choice.has(self, number: Int) -> Bool {
  any span in @spans { span.low <= number <= span.high }
}

pub spec fn any_has(lists: [Choice], number: Int) -> Bool {
  any list in lists { list.has(number) }
}

// The lists as if they were joined by commas, or none if there aren't any.
pub fn join(lists: [Choice]) -> Choice? {
  claim (result is none) == lists.is_empty()
  claim if result is some(joined) {
    every number: Int { joined.has(number) == any_has(lists, number) }
  }

  if lists.is_empty() { return none }
  Choice { spans: lists.flat_map(list => list.spans) }
}

// Each number once, however many spans have it.
pub fn Choice.numbers(self) -> List<i32> {
  claim every number: i32 { result.has(number) == @has(number) }

  var numbers = Set<i32>()
  for at, span in @spans {
    invariant every n: i32 {
      numbers.has(n) == any done in @spans[..at] { done.low <= n <= done.high }
    }

    spec earlier = numbers
    for number in span.low..=span.high {
      invariant every n: i32 { numbers.has(n) == (earlier.has(n) or span.low <= n < number) }

      numbers.add(number)
    }
  }

  numbers.keys()
}

// A choice of digit counts, in which an item may also be the word `full`.
pub data DigitChoice { counts: Choice, has_full: Bool }

pub DigitChoice is Shown, FromText {
  misfit = "has to be numbers, rising ranges or full, such as 15..17,19,full"

  fn text(self) -> Text {
    if not @has_full { return @counts.text() }
    if @counts.spans.is_empty() { "full" } else { "{@counts},full" }
  }

  fn read(text: Str) -> DigitChoice? {
    var spans = List<Span>(), has_full = false
    for part in text.split(',') {
      if part == "full" { has_full = true } else { spans.extend((try Choice.read(part)).spans) }
    }

    DigitChoice { counts: Choice { spans }, has_full }
  }
}

test "reads numbers and ranges" {
  expect Choice.read("-3..-1,7,-2..0")?.numbers() == [-3, -2, -1, 7, 0]
  expect Choice.read(each("", "1,", "2..1", "1..", "..1", "1..2..3", "x", "3000000000")) is none
}

test "reads full as an item, but not as an end of a range" {
  expect DigitChoice.read("full,3..5,full,7")?.text() == "3..5,7..7,full"
  expect DigitChoice.read("full")?.text() == "full"
  expect DigitChoice.read("7")?.text() == "7..7"
  expect DigitChoice.read(each("", "full,", "1..full", "full..9", "full..full", "Full")) is none
}
