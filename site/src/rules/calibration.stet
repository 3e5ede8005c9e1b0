// A sensor's natural frequency and damping, and the two poles that they give.
import math
import ./complex { Complex }
import ./description { Root, RootUnit }
import ./flags { is_unpaired }

// `listed` has all the poles that the sheet lists too, and `line` is the one to give the new ones.
pub data Calibration { hertz: F64, damping: F64, line: Int? = none, listed: List<Root> = [] }

// They're −f(h ± √(h² − 1)).
pub fn Calibration.own_poles(self, unit: RootUnit) -> List<Complex> {
  (size, h) = (@size(unit), @damping)
  if h.abs() < 1.0 { return complex.pair(-size * h, size * (1.0 - h * h).sqrt()) }

  // The two factors multiply to 1, and subtracting for the smaller one would lose its digits.
  larger = h * (1.0 + (1.0 - 1.0 / (h * h)).sqrt())
  [Complex(-size / larger, 0.0), Complex(-size * larger, 0.0)]
}

fn Calibration.size(self, unit: RootUnit) -> F64 { @hertz * (math.tau / unit.radians) }

// The last digit keeps rounding from leaving out a pole that's just at an end.
const reach = 2.000000000002

// Whether a listed pole looks like the maker's nominal value for one of the two.
pub fn Calibration.is_near(self, pole: Complex, unit: RootUnit) -> Bool {
  pole.im != 0.0 and @size(unit) / reach <= pole.length() <= @size(unit) * reach
}

// A pole that's unstable or has no conjugate stays, or its flag would go with it.
pub fn Calibration.replaces(self, pole: Complex, unit: RootUnit) -> Bool {
  @is_near(pole, unit)
    and not (pole.re > 0.0)
    and not is_unpaired(pole, @listed.map(other => other.at))
}

// All of the sheet's poles, if those that it lists are in this unit.
pub fn Calibration.poles(self, unit: RootUnit) -> List<Root> {
  @own_poles(unit).map(at => Root { at, line: @line })
    + @listed.filter(pole => not @replaces(pole.at, unit))
}
