// Ranges of whole numbers, in a list such as `-5..5,23`.

// It includes both of its ends, which are wide enough for a negative exponent or for any 64 bits.
pub data Range { low: i128, high: i128 } where low <= high

pub fn read(text: Str, read_end: fn(Str) -> i128?) -> List<Range>? {
  var ranges = List<Range>()
  for part in text.split(',') {
    (first, last) = part.cut_text("..")
    low = try read_end(first)
    high = try read_end(last else first)
    if low > high { return none }
    ranges.push(Range { low, high })
  }

  ranges
}

pub fn spell(ranges: [Range], spell_end: fn(i128) -> Text) -> Text {
  ranges.map(range => "{spell_end(range.low)}..{spell_end(range.high)}").join(",")
}

pub fn are_within(ranges: [Range], low: Int, high: Int) -> Bool {
  ranges.all(range => low <= range.low and range.high <= high)
}

pub spec fn include(ranges: [Range], number: Int) -> Bool {
  any range in ranges { range.low <= number <= range.high }
}

// Each number once, however many ranges have it.
pub fn numbers_in(ranges: [Range]) -> Set<Int> {
  claim every number: Int { result.has(number) == include(ranges, number) }

  var numbers = Set<Int>()
  for range in ranges {
    spec earlier = numbers
    for number in Int(range.low)..=Int(range.high) {
      invariant every n: Int {
        numbers.has(n) == (earlier.has(n) or range.low <= n < number)
      }

      numbers.add(number)
    }
  }

  numbers
}
