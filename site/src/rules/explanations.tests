import math
import ../testing/descriptions { broadband, broadband_as_sac, broadband_in_hertz, roots }
import ./complex { Complex, origin, pair }
import ./description { Gain }

const amplifier = Gain { label: "amplifier", value: 8.0 }

fn fitting(file: Description, measurement: Measurement? = none) -> List<List<Cause>> {
  diagnose(file, measurement).suggested.filter(it => it.fits()).map(it => it.causes)
}

test "a sound file gets no suggestions" {
  expect diagnose(each(broadband(), broadband_in_hertz(), broadband_as_sac()), none) == Diagnosis {}
}

test "an A0 that was left in hertz is found, and so is the slip that looks just like it" {
  found = fitting(Description { ..broadband(), factor: 5e8 / 248.05 })
  expect found == [[:factor_converted_to(:hertz)], [:roots_too_large]]
}

test "a SAC file's extra zero doesn't change how many factors of 2π its A0 needs" {
  file = Description { ..broadband_as_sac(), factor: 5e8 / 248.05, constant: 2.4e18 / 248.05 }
  expect fitting(file).first() == [:factor_converted_to(:hertz)]
}

test "poles that were left in hertz are found" {
  expect fitting(Description { ..broadband(), poles: broadband_in_hertz().poles }).first()
    == [:roots_too_small]
}

test "a wrong label shows if the file is normalized near a bend" {
  // At 0.02 Hz, the low poles bring the curve down to 0.980.
  file = Description { ..broadband(), frequency: 0.02, factor: 5e8 / 0.98, unit: :hertz }
  expect fitting(file) == [[:unit_mislabeled(:radians_per_second)]]
}

test "an A0 that was worked out at f in place of 2πf is found" {
  // At 0.02 rad/s, the low poles bring the curve down by the root of 65.
  file = Description { ..broadband(), frequency: 0.02, factor: 5e8 * 65.0.sqrt() }

  // Poles in hertz would give the very same A0, and the amplifier's 8 is near enough to fit too.
  expect fitting(file)
    == [[:frequency_in_radians], [:gain_twice(:factor, amplifier)], [:unit_mislabeled(:hertz)]]
}

test "missing and extra zeros are found" {
  with_zeros = broadband_as_sac()
  expect fitting(Description { ..with_zeros, zeros: roots([origin; 2]) }) == [[:missing_zero]]
  expect fitting(Description { ..with_zeros, zeros: roots([origin; 4]) }) == [[:extra_zero]]
  expect fitting(Description { ..with_zeros, zeros: roots([origin]) })
    == [[:missing_zero, :missing_zero]]
}

test "a velocity response that's called displacement is found" {
  file = Description { ..broadband(), motion: :displacement, gain_motion: :displacement }
  expect fitting(file) == [[:motion_mislabeled(:velocity)], [:missing_zero]]
}

test "a gain that's in a total twice, or not at all, is found" {
  file = broadband_as_sac()
  expect fitting(Description { ..file, constant: 8.0 * 2.4e18 })
    == [[:gain_twice(:constant, amplifier)]]
  expect fitting(Description { ..file, constant: 3e17 }) == [[:gain_left_out(:constant, amplifier)]]
  expect fitting(Description { ..broadband(), factor: 4e9 }) == [[:gain_twice(:factor, amplifier)]]
}

test "a constant that was worked out from a wrong sensitivity is mended with it" {
  file = Description { ..broadband_as_sac(), sensitivity: 8.0 * 4.8e9, constant: 8.0 * 2.4e18 }
  [only] = diagnose(file, none).suggested else panic("There should be one.")
  expect only.causes == [:gain_twice(:sensitivity, amplifier)]
  expect only.corrected == broadband_as_sac()
}

test "a repeated stage that the total includes is found only from the recordings" {
  again = Gain { label: "amplifier again", value: 8.0 }
  file = Description { ..broadband(), gains: broadband().gains + [again], sensitivity: 3.84e10 }
  expect fitting(file) == []
  expect fitting(file, measurement: checks.measure(file, 0.13, 1.0)) == [[:stage_repeated(again)]]
}

test "two slips are tried together if no one fits" {
  file = Description { ..broadband_as_sac(), zeros: roots([origin; 2]), constant: 8.0 * 2.4e18 }
  expect fitting(file) == [[:missing_zero, :gain_twice(:constant, amplifier)]]
}

test "a slip that explains only part of a mismatch says what it leaves" {
  found = diagnose(Description { ..broadband(), sensitivity: 4.8e9 * 12.0 }, none).suggested
  expect found.map(it => it.causes) == [[:gain_twice(:sensitivity, amplifier)]]
  expect found[0].leftover == 1.5 and not found[0].fits()
}

test "a file with a gain of zero gets no false hope" {
  expect diagnose(Description { ..broadband(), sensitivity: 0.0 }, none).suggested == []
}

// With its poles divided by 2π, its bends come so low that it isn't known for an accelerometer.
fn accelerometer() -> Description {
  Description {
    poles: roots(pair(-222.1, 222.1) + [Complex(-1000.0, 0.0)]),
    motion: :acceleration,
    gain_motion: :acceleration,
    factor: 9.866e7,
    frequency: 1.0,
  }
}

test "a correction that only stops the motion from being judged still leaves the tilt" {
  file = Description { ..accelerometer(), motion: :velocity, gain_motion: :velocity }
  expect fitting(file) == [[:motion_mislabeled(:acceleration)], [:missing_zero]]
  hider = diagnose(file, none).rejected.first_where(it => it.causes == [:roots_too_large])
  expect hider?.leftover.is_near(math.tau, 1e-9) == true
}

test "one correction can't hide the tilt that another brings" {
  // A0 is (2π)⁴ too small, which three smaller poles and a wrong zero would make up for.
  file = Description { ..accelerometer(), factor: 63300.0 }
  both = try_out(file, none, run_checks(file, none), [:roots_too_large, :missing_zero])
  expect both.leftover.is_near(math.tau, 1e-9)
  expect fitting(file) == []
}

test "nor can it hide the tilt of a wrong label" {
  file = accelerometer()
  slips: List<Cause> = [:roots_too_large, :motion_mislabeled(:displacement)]
  expect try_out(file, none, run_checks(file, none), slips).leftover.is_near(39.478, 1e-3)
}
