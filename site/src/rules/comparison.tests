import math
import ../testing/descriptions { broadband, broadband_as_sac, broadband_in_hertz, roots }
import ./complex { Complex, origin, pair }

fn against(response: Description, low: F64 = 0.01, high: F64 = 10.0) -> Baseline {
  Baseline { response, band: Band { low, high } }
}

fn times(gain: F64) -> Description { Description { ..broadband(), sensitivity: 4.8e9 * gain } }

test "a band has 61 frequencies, twenty to a decade if it spans three" {
  found = Band { low: 0.01, high: 10.0 }.frequencies()
  expect found.size == 61 and found[0] == 0.01 and found[60] == 10.0
  for i in 1..61 { expect (found[i] / found[i - 1]).is_near(1.12201845, 1e-8) }
}

test "a response matches itself, in any unit and for any motion" {
  forms = [broadband(), broadband_in_hertz(), broadband_as_sac()]
  (file, baseline) = (forms[each(0..3)], against(forms[each(0..3)]))
  expect baseline.compare(file).mismatch < 1.000001 and baseline.compare(file).hertz is none
  expect baseline.gives_heights(file) and baseline.phase_fault(file) is none
}

test "5% passes and a hair more doesn't, whichever is the higher" {
  (gain, passes) = each((1.049, true), (1.05, true), (1.050001, false), (8.0, false))
  for found in [
    against(broadband()).compare(times(gain)),
    against(times(gain)).compare(broadband()),
  ] {
    expect found.mismatch.is_near(gain, 1e-9) and found.hertz is none and found.agrees() == passes
  }
}

// Its gain is 1 well below the corner, and it lags by 45° there.
fn low_pass(corner: F64) -> Description {
  Description { poles: roots([Complex(-corner * math.tau, 0.0)]), constant: corner * math.tau }
}

const flat = Description { constant: 1.0 }

test "a ratio that varies by 1% has a frequency, and one that varies by less has none" {
  // At 10 Hz, these are down by the roots of 1 + (10/70)² and 1 + (10/71)².
  expect against(flat).compare(low_pass(70.0)).hertz == 10.0
  expect against(flat).compare(low_pass(71.0)).hertz is none

  // From 0.7% above to 0.7% below is as bad at each end, but isn't level.
  crossing = Description { ..low_pass(60.0), constant: 1.007 * 60.0 * math.tau }
  expect against(flat).compare(crossing).hertz is not none
}

test "without heights, the curves are made equal at 1 Hz" {
  in_volts = Description { ..low_pass(1.0), output: "V", constant: 1234.0 }
  other = each(in_volts, Description { ..low_pass(1.0), constant: none })
  for (file, baseline) in [(flat, against(other)), (other, against(flat))] {
    expect not baseline.gives_heights(file)
    expect baseline.compare(file).mismatch.is_near((101.0 / 2.0).sqrt(), 1e-9)
  }
}

test "volts are volts, however they're spelled" {
  volts = Description { ..flat, output: "V" }
  (output, is_same) = each(("V", true), ("v", true), ("VOLTS", true), ("Volt", true), ("mV", false))
  expect against(volts).gives_heights(Description { ..flat, output }) == is_same
}

test "curves with no height match nothing, not even each other" {
  (file, response) =
    each((times(0.0), times(0.0)), (times(0.0), times(1.0)), (times(1.0), times(0.0)))
  expect against(response).compare(file).mismatch == F64.infinity()
}

// It changes no amplitude, and lags by twice the angle whose tangent is f over the corner.
fn all_pass(corner: F64, sign: F64 = 1.0) -> Description {
  at = corner * math.tau
  Description {
    zeros: roots([Complex(at, 0.0)]),
    poles: roots([Complex(-at, 0.0)]),
    constant: -sign,
  }
}

test "phases may differ by 10°, and the tangent of 5° is 10/114.3" {
  expect against(flat).phase_fault(all_pass(115.0)) is none
  expect against(flat).phase_fault(all_pass(114.0)) is some(:shifted(degrees, hertz))
    and hertz == 10.0
    and degrees.is_near(10.026, 0.001)
}

test "the polarity is reversed only if it's over 170° throughout" {
  expect against(flat).phase_fault(all_pass(115.0, sign: -1.0)) == PhaseFault.reversed
  expect against(flat).phase_fault(all_pass(114.0, sign: -1.0)) is some(:shifted(_, at))
    and at == 0.01
  expect against(times(-1.0)).phase_fault(broadband()) == PhaseFault.reversed
  expect against(times(-2.0)).phase_fault(broadband()) is none
}

test "phases on either side of 180° are close" {
  leading = Description { zeros: roots([Complex(-1000.0, 0.0)]), constant: -0.001 }
  expect against(leading).phase_fault(all_pass(500.0, sign: -1.0)) is none
}

// A second-order sensor's amplitude for velocity, from the textbook and not from its poles.
fn textbook(period: F64, damping: F64, hertz: F64) -> F64 {
  u = hertz * period
  u * u / ((1.0 - u * u).powi(2) + (2.0 * damping * u).powi(2)).sqrt()
}

fn sensor(period: F64, damping: F64, gain: F64) -> Description {
  corner = math.tau / period
  poles = pair(-damping * corner, corner * (1.0 - damping * damping).sqrt())
  Description { zeros: roots([origin, origin]), poles: roots(poles), constant: gain }
}

test "the mismatch is that of a plain model" (
  periods: (u8, u8),
  dampings: (u8, u8),
  gain: u8,
  low: u8,
  span: u8,
) {
  (first, second) = (1.0 + F64(periods.0), 1.0 + F64(periods.1))
  (light, heavy) = ((1.0 + F64(dampings.0)) / 300.0, (1.0 + F64(dampings.1)) / 300.0)
  (height, start, step) =
    ((1.0 + F64(gain)) / 100.0, (1.0 + F64(low)) / 1000.0, 1.001 + F64(span) / 1000.0)
  var worst = 1.0
  for i in 0..=60 {
    hertz = start * step.powi(i)
    ratio = height * textbook(first, light, hertz) / textbook(second, heavy, hertz)
    worst = max(worst, max(ratio, 1.0 / ratio))
  }

  baseline = against(sensor(second, heavy, 1.0), low: start, high: start * step.powi(60))
  expect baseline.compare(sensor(first, light, height)).mismatch.is_near(worst, worst * 1e-9)
}
