import ../testing/descriptions { broadband, broadband_as_sac, broadband_in_hertz, roots }
import ./complex { origin, pair }
import ./description { Gain }

fn failing(file: Description, measurement: Measurement? = none) -> List<Subject> {
  run_checks(file, measurement).filter(check => not check.agrees()).map(check => check.subject)
}

// Its curve is 1 at high frequencies, and 1 / 1.2 at 1 Hz.
fn bare_geophone() -> Description {
  Description { zeros: roots([origin, origin]), poles: roots(pair(-0.6, 0.8)), unit: :hertz }
}

test "one sensor has one response, however it's written" {
  file = each(broadband(), broadband_in_hertz(), broadband_as_sac())
  expect worst_mismatch(run_checks(file, none)) < 1.0001
  expect velocity_amplitude(file, 1.0).is_near(4.8e9, 4.8e5)
}

test "a wrong total fails its own check, and that of any total that follows from it" {
  file = broadband_as_sac()
  expect failing(Description { ..file, constant: 2.5e18 }) == [:total(:constant)]
  expect failing(Description { ..file, factor: 6e8 }) == [:total(:factor), :total(:constant)]
  expect failing(Description { ..file, sensitivity: 6e8, constant: 3e17 }) == [:total(:sensitivity)]
}

test "two percent is put down to rounding, either way" {
  expect failing(Description { ..broadband(), factor: each(5.09e8, 4.91e8) }) == []
  expect failing(Description { ..broadband(), factor: each(5.11e8, 4.89e8) }) == [:total(:factor)]
}

test "a missing zero is noticed even where A0 hides it" {
  file = Description { ..broadband(), zeros: roots([origin]), frequency: 1.0 / math.tau }
  expect failing(file) == [:motion]
  expect worst_mismatch(run_checks(file, none)).is_near(math.tau, 1e-9)
}

test "gains that are quoted at different frequencies are compared along the curve" {
  gains = [Gain { label: "sensor", value: 120.0 }]
  file = Description {
    ..bare_geophone(),
    gains,
    gain_frequency: 1000.0,
    sensitivity_frequency: 1.0,
  }

  expect file.expected_sensitivity()?.is_near(100.0, 0.001) == true
  expect file.transfer().amplitude(1.0).is_near(100.0, 0.001)
}

test "an unstated frequency is one that suits A0, but is never far down the slope" {
  expect Description { ..bare_geophone(), factor: 1.2 }.reference_frequency() == 1.0
  expect Description { ..bare_geophone(), factor: 1.0 }.reference_frequency() == 5.0
  expect failing(Description { ..bare_geophone(), factor: 100.0 }) == [:total(:factor)]
}

test "recordings that are too large mean that the file's response is too low" {
  expect measure(broadband(), 8.0, 1.0).amplitude.is_near(3.84e10, 4e6)
  expect failing(broadband(), measurement: measure(broadband(), 1.25, 1.0)) == [:amplitude]
  expect failing(broadband(), measurement: measure(broadband(), 1.15, 1.0)) == []
}

test "numbers that can't be compared never agree" {
  odd = each(0.0, F64.infinity(), F64.nan())
  expect not Check { subject: :motion, stated: odd, expected: each(odd, 1.0) }.agrees()
}

test "a right A0 passes with no frequency, if that was a usual one within 3 dB of the passband" {
  corner = each(1.0 / 120.0, 1.0 / 60.0, 1.0 / 30.0, 0.2, 1.0)
  damping = each(0.6, 0.707, 0.95)
  poles = roots(pair(-damping * corner, corner * (1.0 - damping * damping).sqrt()))
  for hertz in [0.02, 0.05, 0.1, 0.5, 1.0, 2.0, 5.0, 10.0] {
    // A damped spring's response, as the textbooks give it.
    x = hertz / corner
    height = x * x / (1.0 - x * x).hypot(2.0 * damping * x)
    file = Description { ..bare_geophone(), poles, factor: 1.0 / height }
    if height > 0.75 { expect failing(file) == [] }
    if height < 0.5 { expect failing(file) == [:total(:factor)] }
  }
}
