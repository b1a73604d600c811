// The `around` command: its options, and the floats and digit counts that they name.
part of main

data Around {
  // floats by their bits in hex, as in 0,3c00..3c03
  bits: List<BitList>,
  // the floats that these decimals round to, as in .1,65504,1e-23
  values: List<ValueList>,
  // significant digits, where full is as many as the midpoint has (default: 15..20,full,2000)
  digits: List<DigitList>,
  format: Format = :f64,
}

Around is cli.Cli {
  bits as "-b --bits LIST",
  values as "-v --values LIST",
  digits as "-d --digits LIST",
  format as "-f --format"
}

// No midpoint has more than 768 digits. It takes longer cases to catch a parser that reads that
// many, and ignores the rest.
const default_around_digits = DigitList {
  counts: NumberList { ranges: [Range { low: 15, high: 20 }, Range { low: 2000, high: 2000 }] },
  has_full: true,
}

// Every list is checked before any is expanded, so a huge range can't hold up a refusal.
fn Around.request(self) -> Request {
  // The request has just the floats and the digit counts that are in any of the lists.
  claim if succeeds { result.format == @format }
  claim if succeeds and not (@bits.is_empty() and @values.is_empty()) {
    every bits: Int {
      result.floats.has(bits) == option_lists.is_named(@format, @bits, @values, bits)
    }
  }

  claim if succeeds and not @digits.is_empty() {
    result.has_full == (any list in @digits { list.has_full }) and every length: DigitCount {
      result.digit_counts.has(length) == any list in @digits { list.counts.has(length) }
    }
  }

  if not @bits.all(list => list.fits(@format)) {
    infinity = @format.hex(u64(@format.infinity()))
    fail Refusal { message: "--bits can't be above {infinity}, which is {@format.name}'s infinity" }
  }

  lists: List<DigitList> = if @digits.is_empty() { [default_around_digits] } else { @digits }
  digit_counts = digit_counts_in(NumberList { ranges: lists.flat_map(list => list.counts.ranges) })
  has_full = lists.any(list => list.has_full)
  named = if @bits.is_empty() and @values.is_empty() {
    @format.edges()
  } else {
    option_lists.named_floats(@format, @bits, @values)
  }

  Request { format: @format, floats: named, digit_counts, has_full }
}

fn run_around(options: Around) -> u8 {
  print_suite(around.suite(options.request()))
  0
}
