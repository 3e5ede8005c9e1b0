import ../testing/descriptions { broadband, broadband_in_hertz, roots }

test "bends are at the same frequencies in either unit" {
  bends = find_bends(each(broadband(), broadband_in_hertz()))
  expect bends.map(bend => bend.turn()) == [2, -2, -2, -1]
  expect bends.map(bend => bend.frequency.round_to(3)) == [0.0, 0.009, 112.54, 159.155]
  expect bends[1].damping().is_near(0.7071, 1e-4)
}

test "a real pole takes the curve down by √2 at its corner, and does nothing far below" {
  file = each(broadband(), broadband_in_hertz())
  straight = find_bends(file)[3].straighten(file.transfer(), file)
  expect (straight.amplitude(159.155) / file.transfer().amplitude(159.155)).is_near(1.41421, 1e-4)
  expect straight.level(0.1).is_near(file.transfer().level(0.1), 1e-6)
}

type Small = Int where -2 <= it <= 2

test "every root is in exactly one bend" (points: List<(Small, Small)>) {
  poles = roots(points.map(((re, im)) => Complex(F64(re), F64(im))))
  grouped = find_bends(Description { poles }).flat_map(bend => bend.roots)
  expect grouped.size == poles.size
  expect poles.all(pole => grouped.count(it => it == pole) == poles.count(it => it == pole))
}
