import math
import ../testing/descriptions { roots }
import ./complex { Complex, origin, pair }

// A spring with a damping of 0.6, whose poles are this far from the origin.
fn spring(length: F64, unit: RootUnit) -> Description {
  Description {
    zeros: roots([origin, origin]),
    poles: roots(pair(-0.6 * length, 0.8 * length)),
    unit,
  }
}

test "a usual sensor with the wrong label is doubted, unless that gives another usual period" {
  period = each(360.0, 240.0, 120.0, 100.0, 60.0, 40.0, 30.0, 20.0, 10.0, 5.0, 2.0, 1.0)
  expect period_doubt(spring(1.0 / period, :hertz)) is none
  expect period_doubt(spring(math.tau / period, :radians_per_second)) is none

  // 60, 40, 20, 10 and 5 s would show as 377, 251, 126, 63 and 31 s.
  too_long = period_doubt(spring(1.0 / period, :radians_per_second))
  expect (too_long is none) == [60.0, 40.0, 20.0, 10.0, 5.0].has(period)
  if too_long is some(it) {
    expect it.other_unit == :hertz and it.other.is_near(period, 1e-9)
    expect it.written.is_near(period * math.tau, 1e-9)
  }

  // 360, 240, 120, 60 and 30 s would show as 57, 38, 19, 9.5 and 4.8 s.
  too_short = period_doubt(spring(math.tau / period, :hertz))
  expect (too_short is none) == [360.0, 240.0, 120.0, 60.0, 30.0].has(period)
  if too_short is some(it) {
    expect it.other_unit == :radians_per_second and it.other.is_near(period, 1e-9)
    expect it.written.is_near(period / math.tau, 1e-9)
  }
}

test "the other unit's period has to be within a tenth of a usual one" {
  expect period_doubt(spring(1.0 / each(27.1, 32.9), :radians_per_second)) is not none
  expect period_doubt(spring(1.0 / each(26.9, 33.1), :radians_per_second)) is none
}

test "only a seismometer's own poles give a period to doubt" {
  filter = spring(1.0 / 30.0, :radians_per_second)
  later = filter.poles.map(pole => description.Root { ..pole, is_later: true })
  accelerometer = roots(pair(-222.1, 222.1) + [Complex(-1000.0, 0.0)])
  expect period_doubt(Description { poles: accelerometer }) is none
  expect period_doubt(Description { poles: accelerometer + later }) is none
}
