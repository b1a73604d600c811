// The lists that the command line's options take, and the floats that they name.
import ./floats { Format }
import ./ranges { Range }
import ./values { Value }

// Whole numbers that fit in 32 bits, such as `-5..5,23`.
pub data NumberList { ranges: List<Range> }

pub NumberList is Shown, FromText {
  misfit = "has to be numbers or rising ranges, such as 15..17,19"

  fn text(self) -> Text { ranges.spell(@ranges, end => "{end}") }

  fn read(text: Str) -> NumberList? {
    NumberList { ranges: try ranges.read(text, end => i128(try i32.of(try end.to_int()))) }
  }
}

pub spec fn NumberList.has(self, number: Int) -> Bool { ranges.include(@ranges, number) }

pub spec fn any_has(lists: [NumberList], number: Int) -> Bool {
  any list in lists { list.has(number) }
}

// The lists as if they were joined by commas, or none if there aren't any.
pub fn join(lists: [NumberList]) -> NumberList? {
  claim (result is none) == lists.is_empty()
  claim if result is some(joined) {
    every number: Int { joined.has(number) == any_has(lists, number) }
  }

  if lists.is_empty() { return none }
  NumberList { ranges: lists.flat_map(list => list.ranges) }
}

// Each number once.
pub fn NumberList.numbers(self) -> List<i32> {
  claim every number: i32 { result.has(number) == @has(number) }

  ranges.numbers_in(@ranges).keys().map(number => i32(number))
}

// Digit counts, in which an item may also be the word `full`.
pub data DigitList { counts: NumberList, has_full: Bool }

pub DigitList is Shown, FromText {
  misfit = "has to be numbers, rising ranges or full, such as 15..17,19,full"

  fn text(self) -> Text {
    if not @has_full { return @counts.text() }
    if @counts.ranges.is_empty() { "full" } else { "{@counts},full" }
  }

  fn read(text: Str) -> DigitList? {
    var counts = NumberList { ranges: [] }, has_full = false
    for part in text.split(',') {
      if part == "full" {
        has_full = true
      } else {
        counts.ranges.extend((try NumberList.read(part)).ranges)
      }
    }

    DigitList { counts, has_full }
  }
}

// Bit patterns, such as `0,3c00..0x3C03`.
pub data BitList { ranges: List<Range> }

pub BitList is Shown, FromText {
  misfit = "has to be floats' bits in hex or rising ranges, such as 0,3c00..3c03"

  fn text(self) -> Text { ranges.spell(@ranges, end => u64(end).hex(1)) }

  fn read(text: Str) -> BitList? {
    BitList { ranges: try ranges.read(text, end => i128(try floats.parse_hex(end))) }
  }
}

pub fn BitList.fits(self, format: Format) -> Bool {
  ranges.are_within(@ranges, 0, format.infinity())
}

// Decimals, such as `.1,65504,1e23`.
pub data ValueList { values: List<Value> }

pub ValueList is Shown, FromText {
  misfit = "has to be decimals with no sign in front, such as .1,65504,1e-23"

  fn text(self) -> Text { @values.map(value => value.text()).join(",") }

  fn read(text: Str) -> ValueList? {
    var found = List<Value>()
    for part in text.split(',') { found.push(try Value.read(part)) }
    ValueList { values: found }
  }
}

pub spec fn is_named(
  format: Format,
  bit_lists: [BitList],
  value_lists: [ValueList],
  bits: Int,
) -> Bool {
  (any list in bit_lists { ranges.include(list.ranges, bits) }) or any list in value_lists {
    any value in list.values { value.round(format) == bits }
  }
}

// The bits of each float once, however many lists name it.
pub fn named_floats(format: Format, bit_lists: [BitList], value_lists: [ValueList]) -> List<Int> {
  require bit_lists.all(list => list.fits(format))
  claim every bits: Int {
    result.has(bits) == is_named(format, bit_lists, value_lists, bits)
  }

  var named = ranges.numbers_in(bit_lists.flat_map(list => list.ranges))
  named.extend(value_lists.flat_map(list => list.values).map(value => value.round(format)))
  named.keys()
}
