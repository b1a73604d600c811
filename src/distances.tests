type Positive = u32 where it > 0

fn distance(margin: u64, midpoint: u64) -> Distance {
  Distance(Nat.from_u64(margin), Nat.from_u64(midpoint))
}

test "floor_log2 brackets the quotient" (top: Positive, bottom: Positive) {
  log = floor_log2(Nat.from_u64(top), Nat.from_u64(bottom))
  scaled_top = i128(top) << 40
  expect i128(bottom) << (log + 40) <= scaled_top < i128(bottom) << (log + 41)
}

test "the precision is the first whose error is less than the margin" (
  margin: Positive,
  more: u32,
) {
  midpoint = u64(margin) + more
  precision = distance(margin, midpoint).precision
  expect i128(margin) << (precision - 1) <= midpoint < i128(margin) << precision
}

test "compares as fractions do" (a: Positive, more_a: u32, b: Positive, more_b: u32) {
  midpoint_a = u64(a) + more_a
  midpoint_b = u64(b) + more_b
  expected = (i128(a) * midpoint_b - i128(b) * midpoint_a).clamp(-1, 1)
  expect distance(a, midpoint_a).compare(distance(b, midpoint_b)) == expected
}

test "tells apart distances that share their first 200 bits" {
  midpoint = Nat.from_u64(1).shl(200)
  near = Distance(Nat.from_u64(3), midpoint.add(Nat.from_u64(1)))
  far = Distance(Nat.from_u64(3), midpoint)
  expect near.compare(far) == -1 and far.compare(near) == 1
  expect far.compare(Distance(Nat.from_u64(6), midpoint.shl(1))) == 0
}

test "the hardness counts bits" {
  expect distance(1, 1).hardness() == 0.0
  expect distance(1, 1 << 60).hardness() == 60.0
  expect distance(3, 1000).hardness().to_fixed(3) == "8.381"
}
