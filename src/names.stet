// The lists that name floats on the command line.
import ./floats { Format, parse_hex }

// It includes both of its ends.
pub data BitSpan { low: u64, high: u64 } where low <= high

// Bit patterns, such as `0,3c00..0x3C03`.
pub data BitList { spans: List<BitSpan> }

pub BitList is Shown, FromText {
  misfit = "has to be floats' bits in hex or rising ranges, such as 0,3c00..3c03"

  fn text(self) -> Text {
    @spans.map(span => "{span.low.hex(1)}..{span.high.hex(1)}").join(",")
  }

  fn read(text: Str) -> BitList? {
    var spans = List<BitSpan>()
    for part in text.split(',') {
      (first, last) = part.cut_text("..")
      low = try parse_hex(first)
      high = try parse_hex(last else first)
      if low > high { return none }
      spans.push(BitSpan { low, high })
    }

    BitList { spans }
  }
}

pub fn BitList.fits(self, format: Format) -> Bool {
  @spans.all(span => span.high <= format.infinity())
}

// The bits of each float once, however many lists name it.
pub fn named_floats(format: Format, bit_lists: [BitList]) -> List<Int> {
  require bit_lists.all(list => list.fits(format))

  var named = Set<Int>()
  for span in bit_lists.flat_map(list => list.spans) {
    for bits in Int(span.low)..=Int(span.high) { named.add(bits) }
  }

  named.keys()
}
