// A sensor's natural frequency and damping, and the two poles that they give.
import math
import ./complex { Complex }
import ./description { Root, RootUnit }
import ./flags { is_unpaired, lacks_conjugate }

// `listed` has all the poles that the sheet lists too, and `line` is the one to give the new ones.
pub data Calibration { hertz: F64, damping: F64, line: Int? = none, listed: List<Root> = [] }

// They're −f(h ± √(h² − 1)).
pub fn Calibration.own_poles(self, unit: RootUnit) -> List<Complex> {
  claim result.size == 2
  claim (result[0].im == 0.0 and result[1].im == 0.0) or identical(result[1], result[0].conjugate())

  (size, h) = (@size(unit), @damping)
  if h.abs() < 1.0 { return complex.pair(-size * h, size * (1.0 - h * h).sqrt()) }

  // The two factors multiply to 1, and subtracting for the smaller one would lose its digits.
  larger = h * (1.0 + (1.0 - 1.0 / (h * h)).sqrt())
  [Complex(-size / larger, 0.0), Complex(-size * larger, 0.0)]
}

fn Calibration.size(self, unit: RootUnit) -> F64 { @hertz * (math.tau / unit.radians) }

// The last digit keeps rounding from leaving out a pole that's just at an end.
const reach = 2.000000000002

// Whether a listed pole looks like the maker's nominal value for one of the two.
pub fn Calibration.is_near(self, pole: Complex, unit: RootUnit) -> Bool {
  pole.im != 0.0 and @size(unit) / reach <= pole.length() <= @size(unit) * reach
}

// A pole that's unstable or has no conjugate stays, or its flag would go with it.
pub fn Calibration.replaces(self, pole: Complex, unit: RootUnit) -> Bool {
  @is_near(pole, unit)
    and not (pole.re > 0.0)
    and not is_unpaired(pole, @listed.map(other => other.at))
}

// All of the sheet's poles, if those that it lists are in this unit.
pub fn Calibration.poles(self, unit: RootUnit) -> List<Root> {
  spec points = @listed.map(pole => pole.at)
  claim identical(result[..2].map(pole => pole.at), @own_poles(unit))
  claim identical(result[2..], @listed.filter(pole => not @gives_way(pole.at, unit)))

  // No calibration hides a pole that has to be flagged, or takes away a real one.
  claim every pole in @listed {
    if pole.at.im == 0.0 or pole.at.re > 0.0 or lacks_conjugate(pole.at, points) {
      pole.is_in(result)
    }
  }

  claim every pole in @listed {
    if lacks_conjugate(pole.at, points) { lacks_conjugate(pole.at, result.map(other => other.at)) }
  }

  own = @own_poles(unit).map(at => Root { at, line: @line })
  kept = @listed.filter(pole => not @replaces(pole.at, unit))
  prove every pole in @listed {
    if lacks_conjugate(pole.at, points) { is_outnumbered(pole.at, own + kept) }
  } by {
    stays_unpaired(self, unit, own, pole)
  }

  own + kept
}

spec fn is_outnumbered(at: Complex, roots: [Root]) -> Bool {
  lacks_conjugate(at, roots.map(other => other.at))
}

// All of its copies stay, and the two new poles bring as many copies as conjugates.
proof fn stays_unpaired(typed: Calibration, unit: RootUnit, own: [Root], pole: Root) {
  require own.size == 2
  require (own[0].at.im == 0.0 and own[1].at.im == 0.0)
    or identical(own[1].at, own[0].at.conjugate())

  spec points = typed.listed.map(other => other.at)
  spec kept = typed.listed.filter(other => not typed.replaces(other.at, unit))
  claim if pole.is_in(typed.listed) and lacks_conjugate(pole.at, points) {
    is_outnumbered(pole.at, own + kept)
  }

  at = pole.at
  if not pole.is_in(typed.listed) or not lacks_conjugate(at, points) { return }
  prove every other in typed.listed { other.at != at or lacks_conjugate(other.at, points) }
  prove every other in typed.listed { other.at != at or not typed.replaces(other.at, unit) }
  prove kept.count(other => other.at == at) == points.count(other => other == at)
  prove kept.count(other => other.at.re == at.re and other.at.im == -at.im)
    <= points.count(other => other.re == at.re and other.im == -at.im)
  prove own.count(other => other.at == at)
    == own.count(other => other.at.re == at.re and other.at.im == -at.im)
  prove at != at or points.count(other => other == at) >= 1
}

spec fn Calibration.gives_way(self, pole: Complex, unit: RootUnit) -> Bool {
  natural = @hertz * (math.tau / unit.radians)
  pole.im != 0.0
    and natural / 2.000000000002 <= pole.length() <= natural * 2.000000000002
    and not (pole.re > 0.0)
    and not lacks_conjugate(pole, @listed.map(other => other.at))
}
