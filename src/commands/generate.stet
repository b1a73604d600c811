// The `generate` command: its options, and the searches that they ask for.
part of main

data Generate {
  // the E of 1.23eE, as in -10..10,308 (default: all that the format has)
  exponents: List<NumberList>,
  digits: List<NumberList>,  // significant digits, as in 17,19..21 (default: 15..20)
  count: Size = 10,          // near misses for each exponent and digit count
  ties: Size = 2,            // exact ties for each exponent and digit count, where there are any
  format: Format = :f64,
}

Generate is cli.Cli {
  exponents as "-e --exponents LIST",
  digits as "-d --digits LIST",
  count as "-n --count N",
  ties as "-t --ties N",
  format as "-f --format"
}

const default_generate_digits = NumberList { ranges: [Range { low: 15, high: 20 }] }

fn Generate.targets(self) -> List<Target> {
  // Nothing is searched that the options didn't ask for.
  claim if succeeds {
    every target in result {
      target.format == @format
        and (@exponents.is_empty() or any_has(@exponents, target.exponent))
        and (@digits.is_empty() or any_has(@digits, target.digit_count))
    }
  }

  // Each chosen exponent is searched at each chosen digit count, whichever lists they're in.
  claim if succeeds {
    every power: i32 {
      every length: i32 {
        if any_has(@exponents, power) and any_has(@digits, length) {
          any target in result { target.exponent == power and target.digit_count == length }
        }
      }
    }
  }

  (low, high) = (@format.min_exponent, @format.max_exponent)
  exponents = option_lists.join(@exponents) else NumberList { ranges: [Range { low, high }] }
  if not ranges.are_within(exponents.ranges, low, high) {
    fail Refusal { message: "{@format.name} has midpoints only at --exponents {low}..{high}" }
  }

  digit_counts = digit_counts_in(option_lists.join(@digits) else default_generate_digits)
  pair_up(@format, exponents.numbers(), digit_counts)
}

fn pair_up(format: Format, exponents: [i32], digit_counts: [DigitCount]) -> List<Target> {
  claim every power in exponents {
    every length in digit_counts {
      any target in result { target.exponent == power and target.digit_count == length }
    }
  }

  exponents.flat_map(exponent => {
    digit_counts.map(digit_count => Target { format, exponent, digit_count })
  })
}

fn run_generate(options: Generate) -> u8 {
  print_suite(generate.suite(options.targets(), options.count, options.ties))
  0
}
