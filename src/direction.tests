fn vector(numerator: Int, denominator: Int) -> (Int, Int) {
  direction = Direction.turns(numerator, denominator)
  (direction.x, direction.y)
}

test "right angles are exact" {
  expect vector(0, 1) == (length, 0)
  expect vector(1, 4) == (0, length)
  expect vector(1, 2) == (-length, 0)
  expect vector(-1, 4) == (0, -length)
}

// These were worked out separately, with 70 decimal digits.
test vector {
  1, 5               => (1425089352415399811, 4385974038932618941)
  3, 7               => (-4154985531143938469, 2000935573311439104)
  7, 12              => (-3993837246235628775, -2305843009213693952)
  10, 11             => (3879597155310203735, -2493265698851133051)
  249_999, 1_000_000 => (28976077832118, 4611686018336356871)
}

test "any fraction of a turn gives a unit vector" (numerator: Int, denominator: Int) {
  if denominator == 0 {
    expect Direction.turns(numerator, denominator) fails BadAngle {}
    return
  }

  (x, y) = vector(numerator, denominator)
  excess = i128(x) * x + i128(y) * y - i128(length) * length
  expect excess.abs() <= i128(x.abs()) + y.abs() + 1
}

test "a direction agrees with the float functions" (numerator: i8, denominator: i8) {
  if denominator == 0 { return }
  radians = (360.0 * F64(numerator) / F64(denominator)).to_radians()
  (x, y) = vector(numerator, denominator)
  expect (F64(x) / F64(length)).is_near(radians.cos(), 1e-12)
  expect (F64(y) / F64(length)).is_near(radians.sin(), 1e-12)
}

test "degrees are fractions of a turn" {
  expect Direction.degrees(72.0) == Direction.turns(1, 5)
  expect Direction.degrees(-22.5) == Direction.turns(15, 16)
  expect Direction.degrees(3_600_030.0) == Direction.turns(1, 12)
  expect Direction.degrees(each(F64.nan(), F64.infinity())) fails BadAngle {}
}
