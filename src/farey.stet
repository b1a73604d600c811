// Lists the fractions nearest to a ratio `a / b`, among those whose denominators are at most a
// limit.
//
// In order of size those fractions are a Farey sequence, in which any two neighbors give the next.
// Euclid's algorithm on a and b finds the two on either side of the ratio, and a Walk goes outward
// from each.
import big { Integer, Nat }
import ./nats { quotient }

// A fraction j / d in its lowest terms. Its residue is `d * a - j * b`, which is the long product
// `d * a` modulo b, and says how far the fraction is from the ratio. Only j's parity is needed.
pub data Fraction { denominator: Nat, has_odd_numerator: Bool, residue: Integer }

pub type Walk { limit: Nat, behind: Fraction, pub readonly current: Fraction }

// Adds `times * other`, to the numerator and to the denominator.
fn Fraction.plus(self, times: Nat, other: Fraction) -> Fraction {
  Fraction {
    denominator: @denominator.add(times.mul(other.denominator)),
    has_odd_numerator: @has_odd_numerator != (times.is_odd() and other.has_odd_numerator),
    residue: @residue.add(other.residue.mul(times.to_integer())),
  }
}

// One walk for each direction. If the ratio is itself in the sequence, one of them starts on it.
pub fn walks_from(a: Nat, b: Nat, limit: Nat) -> [Walk; 2] {
  require not a.is_zero(), not b.is_zero(), not limit.is_zero()

  // These start as 0/1 and 1/0, and are then the last two convergents of a / b.
  var older = Fraction {
    denominator: Nat.from_u64(1),
    has_odd_numerator: false,
    residue: a.to_integer(),
  }

  var newer = Fraction {
    denominator: Nat.zero(),
    has_odd_numerator: true,
    residue: b.to_integer().neg(),
  }

  while older.residue.magnitude.div_rem(newer.residue.magnitude) is some(division) {
    next = older.plus(division.quotient, newer)
    if next.denominator.compare(limit) > 0 { break }
    older = replace(edit newer, next)
  }

  // The other neighbor is as much of the next step as fits under the limit.
  room = limit.checked_sub(older.denominator) else panic("a convergent is within the limit")
  other = older.plus(quotient(room, newer.denominator), newer)
  [Walk { limit, behind: other, current: newer }, Walk { limit, behind: newer, current: other }]
}

// Moves to the next fraction, which is `times * current - behind` for the largest multiple that
// fits.
pub fn Walk.advance(edit self) {
  times = quotient(@limit.add(@behind.denominator), @current.denominator)
  next = Fraction {
    denominator: times.mul(@current.denominator).checked_sub(@behind.denominator)
      else panic("a denominator is positive"),
    has_odd_numerator: @behind.has_odd_numerator != (times.is_odd() and @current.has_odd_numerator),
    residue: @current.residue.mul(times.to_integer()).sub(@behind.residue),
  }

  @behind = replace(edit @current, next)
}
