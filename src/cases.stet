// A test case: a decimal, its correct bits, and how close it comes to a midpoint.
must only panic explicitly

import big { Nat }
import ./confirm
import ./decimals { Scientific }
import ./distances { Distance }
import ./floats { Format }
import ./midpoints
import ./scales { Scale }

part proofs/cases

pub table Kind | label: Str {
  tie          | "tie"
  near_below   | "near-below"
  near_above   | "near-above"
}

// The midpoint is that of the two floats on either side of the decimal.
pub type Case {
  pub readonly format: Format,
  pub readonly number: Scientific,
  pub readonly bits: Int,
  pub readonly kind: Kind,
  pub readonly distance: Distance?,  // A tie has none.
}
  claim 0 <= @bits <= @format.infinity() and confirm.is_nearest(@format, @number, @bits)
  claim (@kind == :tie) == confirm.has_rival(@format, @number, @bits)
  claim if @kind == :tie { @bits % 2 == 0 }
  claim is_measured(@format, @number, @bits, @kind, @distance)

// The kind is the side of its midpoint that the decimal is on, and the distance is exactly
// `|decimal - midpoint| / midpoint`.
pub spec fn is_measured(
  format: Format,
  number: Scientific,
  bits: Int,
  kind: Kind,
  distance: Distance?,
) -> Bool {
  below = midpoints.float_below(format, number, bits)
  offset = midpoints.offset(format, number, below)
  midpoints.is_lower_float_or_inside_gap(format, number, below)
    and match kind {
      :tie => offset == 0
      :near_below => offset < 0
      :near_above => offset > 0
    }
    and match distance {
      some(near) =>
        offset != 0 and near.is_ratio(offset.abs(), midpoints.midpoint(format, number, below))
      none => offset == 0
    }
}

// How far the decimal is from its midpoint. A case's true relative distance is `margin / midpoint`,
// and neither of those reads the stored distance.
pub spec fn Case.margin(self) -> Int {
  midpoints.offset(@format, @number, midpoints.float_below(@format, @number, @bits)).abs()
}

pub spec fn Case.midpoint(self) -> Int {
  midpoints.midpoint(@format, @number, midpoints.float_below(@format, @number, @bits))
}

pub spec fn Case.is_closer(self, other: Case) -> Bool {
  @margin() * other.midpoint() < other.margin() * @midpoint()
}

// What division says about a decimal, before it's confirmed.
data Proposal { bits: Int, kind: Kind, distance: Distance? }

// Returns none if the decimal's exponent has no midpoints, or if it's past the last gap.
pub fn Case.of(format: Format, take number: Scientific) -> Case? {
  claim if result is some(case) { case.format == format and case.number == number }
  claim (result is not none)
    == (format.min_exponent <= number.exponent <= format.max_exponent
      and midpoints.is_under(format, number, format.infinity()))

  if not (format.min_exponent <= number.exponent <= format.max_exponent) { return none }
  Proposal { bits, kind, distance } = take try propose(format, number)

  expected: confirm.Verdict = if kind == :tie { :tie } else { :nearest }
  if confirm.judge(format, number, bits) != expected {
    panic("a rounding wasn't confirmed by its neighbors")
  }

  Case { format, number, bits, kind, distance }
}

fn propose(format: Format, number: Scientific) -> Proposal? {
  claim (result is not none) == midpoints.is_under(format, number, format.infinity())
  claim if result is some(found) {
    is_measured(format, number, found.bits, found.kind, found.distance)
  }

  // The bits are right even before they're confirmed, so that never stops a run.
  claim if result is some(found) {
    confirm.is_rounding(format, number, found.bits)
      and (found.kind == :tie) == confirm.has_rival(format, number, found.bits)
  }

  scale = Scale(number.scale())
  significand = number.significand()
  shift = scale.float_shift(format, significand)
  grid = scale.grid(format, shift)
  division = significand.mul(grid.step).div_rem(grid.half_gap) else panic("a gap isn't zero")
  half_gaps = division.quotient.to_u64() else panic("the shift leaves a float's significand")

  // Far past the last gap, this counts more floats than an Int can hold.
  floats_below = i128(shift) * format.binade_size() + half_gaps / 2
  spec position = significand.value() * grid.step.value()
  proof midpoints.division_finds_gap(format, number, shift, position, grid.half_gap.value())
  proof midpoints.gap_splits_floats(format, number, floats_below, format.infinity())
  if floats_below >= format.infinity() { return none }

  below = Int(floats_below)
  proof midpoints.side_gives_nearest(format, number, below)
  midpoint = grid.half_gap.mul(Nat.from_u64(half_gaps | 1))
  prove (half_gaps | 1) == 2 * (half_gaps / 2) + 1
  prove midpoint.value() == grid.half_gap.value() * (2 * (half_gaps / 2) + 1)
  prove position - midpoint.value()
    == division.remainder.value() - if half_gaps % 2 == 0 { grid.half_gap.value() } else { 0 }
  if half_gaps % 2 == 0 {
    margin = grid.half_gap.checked_sub(division.remainder) else panic("a remainder is the smaller")
    Proposal { bits: below, kind: :near_below, distance: Distance(margin, midpoint) }
  } else if division.remainder.is_zero() {
    Proposal { bits: below + below % 2, kind: :tie, distance: none }
  } else {
    Proposal {
      bits: below + 1,
      kind: :near_above,
      distance: Distance(division.remainder, midpoint),
    }
  }
}

// The closer case comes first, and of two that are equally close, the smaller decimal.
pub spec fn Case.outranks(self, other: Case) -> Bool {
  @is_closer(other) or (not other.is_closer(self) and @number.is_less(other.number))
}

pub fn Case.ranks_before(self, other: Case) -> Bool {
  claim result == @outranks(other)

  proof stored_distances_decide(self, other)
  proof stored_distances_decide(other, self)
  order = match (@distance, other.distance) {
    (some(own), some(theirs)) => own.compare(theirs)
    (none, some(_)) => -1
    (some(_), none) => 1
    (none, none) => 0
  }

  if order != 0 { return order < 0 }
  proof decimals.spelling_gives_order(@number, other.number)
  (@number.exponent, @number.digits[..]) < (other.number.exponent, other.number.digits[..])
}

// The bits that a parser needs to tell which side of its midpoint the decimal is on. No number of
// them is enough for a tie.
pub fn Case.precision(self) -> Int? {
  claim (result is none) == (@margin() == 0)
  claim if result is some(bits) { distances.is_precision(bits, @margin(), @midpoint()) }

  distance = try @distance
  proof distances.ratio_gives_precision(distance, @margin(), @midpoint())
  distance.precision
}

pub fn Case.hardness_text(self) -> Text {
  if @distance is some(distance) { distance.hardness().to_fixed(2) } else { "inf" }
}
