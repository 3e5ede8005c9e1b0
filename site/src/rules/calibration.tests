import ../testing/descriptions { roots }
import ./complex { pair }
import ./description { Description }

fn calibrated(listed: [Complex], hertz: F64 = 1.0, unit: RootUnit = :hertz) -> List<Complex> {
  Calibration { hertz, damping: 0.6, listed: roots(listed) }.poles(unit).map(pole => pole.at)
}

expect calibrated([]) == pair(-0.6, 0.8)

expect Calibration { hertz: 2.0, damping: 1.25 }.own_poles(:hertz)
  == [Complex(-1.0, 0.0), Complex(-4.0, 0.0)]

expect Calibration { hertz: 2.0, damping: 1.0 }.own_poles(:hertz) == pair(-2.0, 0.0)

// Any two poles are the roots of s² + 2hωs + ω², so ω and h can be worked back out of them.
test "the two poles have the frequency and the damping, in either unit" (
  steps: u16,
  percent: i16,
  unit: RootUnit,
) {
  hertz = 10.0.pow(F64(steps % 800) / 100.0 - 4.0)
  damping = F64(percent) / 100.0 * each(1.0, 1e-7, 1e7)
  poles = Calibration { hertz, damping }.poles(unit)
  [a, b] = Description { poles, unit }.transfer().poles else panic("There should be two.")
  omega = (a.re * b.re - a.im * b.im).sqrt()
  expect a.im == -b.im and (a.im == 0.0 or a.re == b.re)
  expect (omega / math.tau).is_near(hertz, hertz * 1e-12)
  expect (-(a.re + b.re) / (2.0 * omega)).is_near(damping, damping.abs() * 1e-12)
  expect Description { poles }.flags().is_empty() == (damping > 0.0)
}

test "a complex pole gives way from half to twice the frequency, ends included" {
  (ratio, gives_way) = each((0.4999, false), (0.5, true), (1.0, true), (2.0, true), (2.0001, false))
  (hertz, unit) = (1.0 / each(1.0, 0.3, 7.0, 100.0, 120.0), each(RootUnit.all))
  size = ratio * hertz * if unit == :hertz { 1.0 } else { math.tau }
  listed = pair(-0.28 * size, 0.96 * size)
  expect calibrated(listed, hertz: hertz, unit: unit)[2..] == if gives_way { [] } else { listed }
}

test "every pair in that range gives way, but no real pole" {
  real = [Complex(-1.0, 0.0), Complex(-0.7, 0.0)]
  expect calibrated(pair(-0.7, 0.7) + real + pair(-1.0, 1.0)) == pair(-0.6, 0.8) + real
}

type Part = Int where -2 <= it <= 2

test "a listed pole that's unstable or has no conjugate is still flagged" (
  parts: List<(Part, Part)>,
) {
  // Some are the very same as the new poles.
  listed = roots(parts.map(((re, im)) => Complex(0.6 * F64(re), 0.8 * F64(im))))
  before = Description { poles: listed }
  after = Description { poles: Calibration { hertz: 1.0, damping: 0.6, listed }.poles(:hertz) }
  for flag in before.flags() {
    at = before.flagged_root(flag).at
    found = after.flags().filter(it => after.flagged_root(it).at == at)
    if flag is :unstable_pole(_) { expect found.any(it => it is :unstable_pole(_)) }
    if flag is :unpaired_pole(_) { expect found.any(it => it is :unpaired_pole(_)) }
  }
}
