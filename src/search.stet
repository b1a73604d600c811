// Finds the decimals of one exponent and digit count that are closest to a midpoint.
//
// Between two powers of two, the decimal with significand d is `d * step`, and a midpoint is
// `j * half_gap` for an odd j. Their relative distance depends only on the fraction j / d, and
// grows as that moves away from `step / half_gap`. So a walk along the fractions meets the decimals
// on one side of their midpoints from the hardest to the easiest, and merging the walks skips none.
import big { Nat, power }
import ./cases { Case }
import ./decimals { DigitCount, Digits, Scientific }
import ./farey { Fraction, Walk }
import ./floats { Format }
import ./nats { ends_in_zero, minus_one, one, quotient, ten_to }
import ./scales { Grid, Scale }

pub data Target { format: Format, exponent: i32, digit_count: DigitCount }
  where format.min_exponent <= exponent <= format.max_exponent

// The case has the format, the exponent and the digit count that were asked for.
pub spec fn Target.matches(self, case: Case) -> Bool {
  case.format == @format
    and case.number.exponent == @exponent
    and case.number.digits.size == @digit_count
}

// Every number from `first` to `last` has the target's digit count.
spec fn Target.covers(self, first: Int, last: Int) -> Bool {
  power(10, @digit_count - 1) <= first and last < power(10, @digit_count)
}

// A target's significands from `first` to `last`, among which the floats are evenly spaced.
data Band { grid: Grid, first: Nat, last: Nat }

// The significands that a fraction stands for, from `next` to `last`. They're the odd multiples of
// its denominator, which are all at the same relative distance.
data Multiples { next: Nat, stride: Nat, last: Nat }

// The near misses on one side of a band's midpoints, from the hardest.
type Side { band: Band, walk: Walk, multiples: Multiples? }
  claim if @multiples is some(multiples) {
    @band.covers(multiples.next.value(), multiples.last.value())
  }

spec fn Band.covers(self, first: Int, last: Int) -> Bool {
  @first.value() <= first and last <= @last.value()
}

// The `count` closest decimals that are neither a midpoint nor a float, in order of rank, or all of
// them if there are fewer.
pub fn near_misses(target: Target, count: Size) -> List<Case> {
  claim result.size <= count and every case in result { target.matches(case) }

  var sides = List<Side>()
  for band in target.bands() {
    // With a half gap of 1, every decimal is a midpoint or a float.
    if band.grid.half_gap == one() { continue }
    for walk in farey.walks_from(band.grid.step, band.grid.half_gap, band.last) {
      sides.push(Side { band, walk, multiples: band.near_multiples(walk.current) })
    }
  }

  var heads = Heap<(Case, Size)>(), found = List<Case>()
  for index, edit side in sides {
    invariant every other in sides {
      target.covers(other.band.first.value(), other.band.last.value())
    }

    if side.next() is some(digits) { heads.push((target.case(digits), index), head_first) }
  }

  while found.size < count and heads.pop(head_first) is some((case, index)) {
    invariant every head in heads.items() { target.matches(head.0) }

    found.push(case)
    if sides[index].next() is some(digits) { heads.push((target.case(digits), index), head_first) }
  }

  found
}

// The `count` smallest decimals that are exactly on a midpoint, or all of them if there are fewer.
pub fn ties(target: Target, count: Size) -> List<Case> {
  claim result.size <= count and every case in result { target.matches(case) }

  var found = List<Case>()
  for band in target.bands() {
    // The only fraction at no distance is `step / half_gap` itself.
    if not band.grid.step.is_odd() { continue }
    var multiples = band.odd_multiples(band.grid.half_gap, band.last) else continue
    while found.size < count and multiples.next_digits() is some(digits) {
      found.push(target.case(digits))
    }
  }

  found
}

fn head_first(a: (Case, Size), b: (Case, Size)) -> Bool { a.0.ranks_before(b.0) }

fn Target.case(self, take digits: Digits) -> Case {
  proved require @covers(value_of_digits(digits, 10), value_of_digits(digits, 10))
  claim @matches(result)

  proof decimals.value_gives_size(digits, @digit_count)
  Case.of(@format, Scientific { digits, exponent: @exponent })
    else panic("a band lies within the format's range")
}

// Cuts the significands at each power of two, and leaves out those past the last gap.
fn Target.bands(self) -> List<Band> {
  claim every band in result { @covers(band.first.value(), band.last.value()) }

  scale = Scale(Int(@exponent) - (@digit_count - 1))
  var first = ten_to(@digit_count - 1)
  highest = minus_one(first.mul(Nat.from_u64(10)))
  spec lowest = first.value()
  low_shift = scale.float_shift(@format, first)
  top_shift = @format.decode(@format.infinity() - 1).shift

  var bands = List<Band>()
  for shift in low_shift..=min(scale.float_shift(@format, highest), top_shift) {
    invariant first.value() >= lowest
    invariant every band in bands { @covers(band.first.value(), band.last.value()) }

    grid = scale.grid(@format, shift)
    power_of_two = grid.half_gap.shl(@format.fraction_bits + 2)
    last = lesser(quotient(minus_one(power_of_two), grid.step), highest)
    proof scales.under_later_binades(scale, @format, lowest, low_shift, shift, grid)
    proof big.at_most_quotient(lowest, power_of_two.value() - 1, grid.step.value())
    bands.push(Band { grid, first: replace(edit first, last.add(one())), last })
  }

  bands
}

fn Side.next(edit self) -> Digits? {
  claim identical(@band, old @band)
  claim if result is some(digits) {
    @band.covers(value_of_digits(digits, 10), value_of_digits(digits, 10))
  }

  loop {
    if edit @multiples is some(multiples) and multiples.next_digits() is some(digits) {
      return digits
    }

    if @band.is_out_of_reach(@walk.current) { return none }
    @walk.advance()
    @multiples = @band.near_multiples(@walk.current)
  }
}

// True if even the band's first significand would be half a gap or more from its midpoint at this
// fraction's distance. Then so would every significand, at every later fraction.
fn Band.is_out_of_reach(self, fraction: Fraction) -> Bool {
  fraction.residue.magnitude.mul(@first).compare(@grid.half_gap.mul(fraction.denominator)) >= 0
}

fn Band.near_multiples(self, fraction: Fraction) -> Multiples? {
  claim if result is some(found) { @covers(found.next.value(), found.last.value()) }

  if not fraction.has_odd_numerator or fraction.residue.is_zero() { return none }

  // A multiple that's half a gap or more away is a float, or belongs to another midpoint.
  most = quotient(minus_one(@grid.half_gap), fraction.residue.magnitude)
  @odd_multiples(fraction.denominator, lesser(fraction.denominator.mul(most), @last))
}

fn Band.odd_multiples(self, base: Nat, take last: Nat) -> Multiples? {
  proved require last.value() <= @last.value()
  claim if result is some(found) { @covers(found.next.value(), found.last.value()) }

  // Every multiple would end in 0, and there may be far too many to try.
  if ends_in_zero(base) { return none }

  below = quotient(minus_one(@first), base)
  times = below.add(Nat.from_u64(if below.is_odd() { 2 } else { 1 }))
  Multiples { next: base.mul(times), stride: base.shl(1), last }
}

// Passes over a significand that ends in 0, which is really a shorter one.
fn Multiples.next_digits(edit self) -> Digits? {
  claim identical(@last, old @last) and (old @next).value() <= @next.value()
  claim if result is some(digits) {
    (old @next).value() <= value_of_digits(digits, 10) <= @last.value()
  }

  while @next.compare(@last) <= 0 {
    text = @next.decimal()
    @next = @next.add(@stride)
    if Digits.of(text) is some(digits) { return digits }
  }

  none
}

fn lesser(take a: Nat, b: Nat) -> Nat {
  if a.compare(b) <= 0 { a } else { b }
}
