import ./complex { origin, pair }

expect find_flags([], []) == []
expect find_flags([origin, Complex(5.0, 0.0)], pair(-1.0, 2.0) + [Complex(-3.0, 0.0)]) == []
expect find_flags([], pair(1e-300, 2.0)) == [:unstable_pole(0), :unstable_pole(1)]
expect find_flags([], [Complex(1.0, 2.0)]) == [:unstable_pole(0), :unpaired_pole(0)]
expect find_flags([Complex(-1.0, 2.0)], [origin]) == [:undamped_pole(0), :unpaired_zero(0)]

test "a conjugate needn't be next to its pole" {
  expect find_flags([], [Complex(-1.0, -2.0), Complex(-9.0, 0.0), Complex(-1.0, 2.0)]) == []
}

test "a dropped minus sign or a mistyped digit leaves both poles unpaired" {
  other = each(Complex(-1.0, 2.0), Complex(-1.0, -2.0001), Complex(-1.0001, -2.0))
  expect find_flags([], [Complex(-1.0, 2.0), other]) == [:unpaired_pole(0), :unpaired_pole(1)]
}

test "one conjugate can't serve two poles" {
  poles = pair(-1.0, 2.0) + [Complex(-1.0, 2.0)]
  expect find_flags([], poles) == [:unpaired_pole(0), :unpaired_pole(2)]
}

type Small = Int where -2 <= it <= 2

test "poles that get no flags make a real filter" (points: List<(Small, Small)>) {
  poles = points.map(((re, im)) => Complex(F64(re - 3), F64(im)))
  if find_flags([], poles).is_empty() { expect points.sum(((_, im)) => im) == 0 }
}
