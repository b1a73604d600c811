// The lists that name floats on the command line.
import ./floats { Format, parse_hex }
import ./values { Value }

// It includes both of its ends.
pub data BitSpan { low: u64, high: u64 } where low <= high

// Bit patterns, such as `0,3c00..0x3C03`.
pub data BitList { spans: List<BitSpan> }

pub BitList is Shown, FromText {
  misfit = "has to be floats' bits in hex or rising ranges, such as 0,3c00..3c03"

  fn text(self) -> Text {
    @spans.map(span => "{span.low.hex(1)}..{span.high.hex(1)}").join(",")
  }

  fn read(text: Str) -> BitList? {
    var spans = List<BitSpan>()
    for part in text.split(',') {
      (first, last) = part.cut_text("..")
      low = try parse_hex(first)
      high = try parse_hex(last else first)
      if low > high { return none }
      spans.push(BitSpan { low, high })
    }

    BitList { spans }
  }
}

pub fn BitList.fits(self, format: Format) -> Bool {
  @spans.all(span => span.high <= format.infinity())
}

// Decimals, such as `.1,65504,1e23`.
pub data ValueList { values: List<Value> }

pub ValueList is Shown, FromText {
  misfit = "has to be decimals with no sign in front, such as .1,65504,1e-23"

  fn text(self) -> Text { @values.map(value => value.text()).join(",") }

  fn read(text: Str) -> ValueList? {
    var found = List<Value>()
    for part in text.split(',') { found.push(try Value.read(part)) }
    ValueList { values: found }
  }
}

pub spec fn is_named(
  format: Format,
  bit_lists: [BitList],
  value_lists: [ValueList],
  bits: Int,
) -> Bool {
  (any list in bit_lists {
    any span in list.spans { span.low <= bits <= span.high }
  })
    or any list in value_lists {
      any value in list.values { value.round(format) == bits }
    }
}

// The bits of each float once, however many lists name it.
pub fn named_floats(format: Format, bit_lists: [BitList], value_lists: [ValueList]) -> List<Int> {
  require bit_lists.all(list => list.fits(format))
  claim every bits: Int {
    result.has(bits) == is_named(format, bit_lists, value_lists, bits)
  }

  var named = bits_in(bit_lists.flat_map(list => list.spans))
  named.extend(value_lists.flat_map(list => list.values).map(value => value.round(format)))
  named.keys()
}

fn bits_in(spans: [BitSpan]) -> Set<Int> {
  claim every bits: Int {
    result.has(bits) == any span in spans { span.low <= bits <= span.high }
  }

  var found = Set<Int>()
  for span in spans {
    spec earlier = found
    for bits in Int(span.low)..=Int(span.high) {
      invariant every n: Int { found.has(n) == (earlier.has(n) or span.low <= n < bits) }

      found.add(bits)
    }
  }

  found
}
