type Term = Int where 1 <= it <= 500
type Limit = Int where 1 <= it <= 12
data Plain { denominator: Int, has_odd_numerator: Bool, residue: Int }

fn nat(n: Int) -> Nat { Nat.from_u64(u64(n)) }

fn plain(fraction: Fraction) -> Plain {
  Plain {
    denominator: fraction.denominator.to_integer().to_int() else panic("it's small"),
    has_odd_numerator: fraction.has_odd_numerator,
    residue: fraction.residue.to_int() else panic("it's small"),
  }
}

// Every fraction in its lowest terms that's less than 1 from a / b, from the smallest up.
fn fractions_near(a: Int, b: Int, limit: Int) -> List<Plain> {
  var found = List<Plain>()
  for d in 1..=limit {
    for j in d * a / b - d..=d * a / b + d {
      residue = d * a - j * b
      if j.abs().gcd(d) == 1 and residue.abs() < b * d {
        found.push(Plain { denominator: d, has_odd_numerator: j % 2 != 0, residue })
      }
    }
  }

  found.sort_with((x, y) => x.residue * y.denominator > y.residue * x.denominator)
  found
}

fn walk_near(take walk: Walk, b: Int) -> List<Plain> {
  var found = List<Plain>()
  loop {
    fraction = plain(walk.current)
    if fraction.residue.abs() >= b * fraction.denominator { return found }
    found.push(fraction)
    walk.advance()
  }
}

test "the two walks meet every fraction once, in order" (a: Term, b: Term, limit: Limit) {
  walks = walks_from(nat(a), nat(b), nat(limit))
  joined = walk_near(walks[0], b).reversed() + walk_near(walks[1], b)
  expected = fractions_near(a, b, limit)
  expect joined == expected or joined.reversed() == expected
}

test "finds 355/113 for pi" {
  walks = walks_from(nat(3_141_592_653), nat(1_000_000_000), nat(1000))
  expect plain(walks[0].current)
    == Plain { denominator: 113, has_odd_numerator: true, residue: -30_211 }
}
