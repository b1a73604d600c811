// The `generate` command: its options, and the searches that they ask for.
part of main

data Generate {
  exponents: List<Choice>,  // the E of 1.23eE, as in -10..10,308 (default: all that the format has)
  digits: List<Choice>,     // significant digits, as in 17,19..21 (default: 15..20)
  count: Size = 10,         // near misses for each exponent and digit count
  ties: Size = 2,           // exact ties for each exponent and digit count, where there are any
  format: Format = :f64,
}

Generate is cli.Cli {
  exponents as "-e --exponents LIST",
  digits as "-d --digits LIST",
  count as "-n --count N",
  ties as "-t --ties N",
  format as "-f --format"
}

fn Generate.targets(self) -> List<Target> {
  // Nothing is searched that the options didn't ask for.
  claim if succeeds {
    every target in result {
      target.format == @format
        and (@exponents.is_empty() or choices.any_has(@exponents, target.exponent))
        and (@digits.is_empty() or choices.any_has(@digits, target.digit_count))
    }
  }

  // Each chosen exponent is searched at each chosen digit count, whichever lists they're in.
  claim if succeeds {
    every power: i32 {
      every length: i32 {
        if choices.any_has(@exponents, power) and choices.any_has(@digits, length) {
          any target in result { target.exponent == power and target.digit_count == length }
        }
      }
    }
  }

  (low, high) = (@format.min_exponent, @format.max_exponent)
  exponents = choices.join(@exponents) else Choice.between(i32(low), i32(high))
  if not exponents.is_within(low, high) {
    fail Refusal { message: "{@format.name} has midpoints only at --exponents {low}..{high}" }
  }

  digit_counts = chosen_digit_counts(@digits)
  exponents.numbers().flat_map(exponent => {
    digit_counts.map(digit_count => Target { format: @format, exponent, digit_count })
  })
}

fn run_generate(options: Generate) -> u8 {
  print_suite(generate.suite(options.targets(), options.count, options.ties))
  0
}
