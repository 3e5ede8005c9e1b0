import math
import ../sac_writer
import ../testing/descriptions { broadband, broadband_as_sac, broadband_in_hertz, roots }
import ../testing/outcomes { baseline_of, channel }
import ../testing/samples {
  digitizer_twice, factor_in_hertz, misread, old_sensor, repeated_digitizer, sheet_in_volts,
  station_sac, station_sheet,
}
import ../wording/slips
import ./complex { Complex, origin, pair }
import ./description { Gain }

const amplifier = Gain { label: "amplifier", value: 8.0 }

fn fitting(file: Description, measurement: Measurement? = none) -> List<List<Cause>> {
  diagnose(file, measurement).suggested.filter(it => it.fits()).map(it => it.causes)
}

test "a sound file gets no suggestions" {
  expect diagnose(each(broadband(), broadband_in_hertz(), broadband_as_sac()), none) == Diagnosis {}
}

test "an A0 that was left in hertz is found, and so is the slip that looks just like it" {
  found = fitting(Description { ..broadband(), factor: 5e8 / 248.05 })
  expect found == [[:factor_converted_to(:hertz)], [:roots_too_large]]
}

test "a SAC file's extra zero doesn't change how many factors of 2π its A0 needs" {
  file = Description { ..broadband_as_sac(), factor: 5e8 / 248.05, constant: 2.4e18 / 248.05 }
  expect fitting(file).first() == [:factor_converted_to(:hertz)]
}

test "poles that were left in hertz are found" {
  expect fitting(Description { ..broadband(), poles: broadband_in_hertz().poles }).first()
    == [:roots_too_small]
}

test "a wrong label shows if the file is normalized near a bend" {
  // At 0.02 Hz, the low poles bring the curve down to 0.980.
  file = Description { ..broadband(), frequency: 0.02, factor: 5e8 / 0.98, unit: :hertz }
  expect fitting(file) == [[:unit_mislabeled(:radians_per_second)]]
}

test "an A0 that was worked out at f in place of 2πf is found" {
  // At 0.02 rad/s, the low poles bring the curve down by the root of 65.
  file = Description { ..broadband(), frequency: 0.02, factor: 5e8 * 65.0.sqrt() }

  // Poles in hertz would give the very same A0, and the amplifier's 8 is near enough to fit too.
  expect fitting(file)
    == [[:frequency_in_radians], [:gain_twice(:factor, amplifier)], [:unit_mislabeled(:hertz)]]
}

test "missing and extra zeros are found" {
  with_zeros = broadband_as_sac()
  expect fitting(Description { ..with_zeros, zeros: roots([origin; 2]) }) == [[:missing_zero]]
  expect fitting(Description { ..with_zeros, zeros: roots([origin; 4]) }) == [[:extra_zero]]
  expect fitting(Description { ..with_zeros, zeros: roots([origin]) })
    == [[:missing_zero, :missing_zero]]
}

test "a velocity response that's called displacement is found" {
  file = Description { ..broadband(), motion: :displacement, gain_motion: :displacement }
  expect fitting(file) == [[:motion_mislabeled(:velocity)], [:missing_zero]]
}

test "a gain that's in a total twice, or not at all, is found" {
  file = broadband_as_sac()
  expect fitting(Description { ..file, constant: 8.0 * 2.4e18 })
    == [[:gain_twice(:constant, amplifier)]]
  expect fitting(Description { ..file, constant: 3e17 }) == [[:gain_left_out(:constant, amplifier)]]
  expect fitting(Description { ..broadband(), factor: 4e9 }) == [[:gain_twice(:factor, amplifier)]]
}

test "a constant that was worked out from a wrong sensitivity is mended with it" {
  file = Description { ..broadband_as_sac(), sensitivity: 8.0 * 4.8e9, constant: 8.0 * 2.4e18 }
  [only] = diagnose(file, none).suggested else panic("There should be one.")
  expect only.causes == [:gain_twice(:sensitivity, amplifier)]
  expect only.corrected == broadband_as_sac()
}

test "a repeated stage that the total includes is found only from the recordings" {
  again = Gain { label: "amplifier again", value: 8.0 }
  file = Description { ..broadband(), gains: broadband().gains + [again], sensitivity: 3.84e10 }
  expect fitting(file) == []
  expect fitting(file, measurement: checks.measure(file, 0.13, 1.0)) == [[:stage_repeated(again)]]
}

test "two slips are tried together if no one fits" {
  file = Description { ..broadband_as_sac(), zeros: roots([origin; 2]), constant: 8.0 * 2.4e18 }
  expect fitting(file) == [[:missing_zero, :gain_twice(:constant, amplifier)]]
}

test "a slip that explains only part of a mismatch says what it leaves" {
  found = diagnose(Description { ..broadband(), sensitivity: 4.8e9 * 12.0 }, none).suggested
  expect found.map(it => it.causes) == [[:gain_twice(:sensitivity, amplifier)]]
  expect found[0].leftover == 1.5 and not found[0].fits()
}

test "a file with a gain of zero gets no false hope" {
  expect diagnose(Description { ..broadband(), sensitivity: 0.0 }, none).suggested == []
}

// With its poles divided by 2π, its bends come so low that it isn't known for an accelerometer.
fn accelerometer() -> Description {
  Description {
    poles: roots(pair(-222.1, 222.1) + [Complex(-1000.0, 0.0)]),
    motion: :acceleration,
    gain_motion: :acceleration,
    factor: 9.866e7,
    frequency: 1.0,
  }
}

test "a correction that only stops the motion from being judged still leaves the tilt" {
  file = Description { ..accelerometer(), motion: :velocity, gain_motion: :velocity }
  expect fitting(file) == [[:motion_mislabeled(:acceleration)], [:missing_zero]]
  hider = diagnose(file, none).rejected.first_where(it => it.causes == [:roots_too_large])
  expect hider?.leftover.is_near(math.tau, 1e-9) == true
}

test "one correction can't hide the tilt that another brings" {
  // A0 is (2π)⁴ too small, which three smaller poles and a wrong zero would make up for.
  file = Description { ..accelerometer(), factor: 63300.0 }
  both = try_out(file, none, run_checks(file, none), [:roots_too_large, :missing_zero])
  expect both.leftover.is_near(math.tau, 1e-9)
  expect fitting(file) == []
}

test "nor can it hide the tilt of a wrong label" {
  file = accelerometer()
  slips: List<Cause> = [:roots_too_large, :motion_mislabeled(:displacement)]
  expect try_out(file, none, run_checks(file, none), slips).leftover.is_near(39.478, 1e-3)
}

// A gain that's in the stages twice looks just like one that's missing from the total.

test "removing a repeated stage is the best guess, and the opposite is listed after it" {
  found = diagnose(channel(repeated_digitizer), none).suggested
  expect found.map(it => slips.summarize(it).title) == [
    "The stage 4 gain repeats an earlier stage.",
    "The digitizer gain is missing from the sensitivity.",
  ]

  expect slips.summarize(found[0]).leftover == "0.075%"
  expect sac_writer.write(found[0].corrected, :displacement, [])
    .ends_with("CONSTANT 2.281824e+09\n")
}

test "whichever stages are repeated, the best guess leaves a right total alone" {
  sac = broadband_as_sac()
  sound = each(broadband(), sac, Description { ..sac, sensitivity: none })

  // Rounding in the totals can favor either slip, and a lost zero makes each one of a pair.
  rounding = each(1.0, 0.9985, 1.0015, 1.012)
  (repeats, lost_zeros) = each(([0], 0), ([1], 0), ([2], 0), ([2], 1), ([0], 1), ([1, 2], 0))
  file = Description {
    ..sound,
    gains: sound.gains + repeats.map(i => Gain { ..sound.gains[i], label: "repeat" }),
    zeros: sound.zeros[lost_zeros..],
    sensitivity: sound.sensitivity.map(value => value * rounding),
    constant: sound.constant.map(value => value * rounding),
  }

  found = diagnose(file, none).suggested
  best = found[0].corrected
  expect found[0].fits() and best.gains == sound.gains
  expect (best.sensitivity, best.constant) == (file.sensitivity, file.constant)
  expect found.any(it => it.fits() and it.causes.any(cause => cause is :gain_left_out(_, _)))
}

test "a sensor's gain is seen to be repeated when its number isn't per meter" {
  text = repeated_digitizer
    .replace("M/S", "NM/S")
    .replace(" 170", " 1.7E-07")
    .replace("Gain: 419430", "Gain: 1.7E-07")
    .replace("2.28E+09", "2.28")

  best = diagnose(channel(text), none).suggested[0]
  expect slips.instructions(channel(text), best)
    == "Remove the second stage whose gain is 1.7×10⁻⁷."
}

// What a reference adds to the explanations.

fn diagnosis(file: Str, reference: Str) -> Diagnosis {
  diagnose(channel(file), none, baseline: baseline_of(reference))
}

fn fitting_titles(file: Str, reference: Str) -> List<Text> {
  diagnosis(file, reference).suggested.filter(it => it.fits()).map(it => slips.summarize(it).title)
}

const twice = "The reference's digitizer gain of 400000 is applied twice, through the sensitivity."

test "a gain that's in both totals twice is found from the reference's stages" {
  with_sensor_gain = "* INSTGAIN : 1500 (M/S)\n{station_sac}"
  expect fitting_titles(digitizer_twice, each(station_sheet, with_sensor_gain)) == [twice]
  expect diagnosis(digitizer_twice, station_sheet).suggested[0].leftover < 1.001
}

test "so is one that's left out of both" {
  file = station_sac.replace(": 6e8", ": 1500").replace("3.4296e17", "8.574e11")
  expect fitting_titles(file, station_sheet)
    == ["The reference's digitizer gain of 400000 is missing from the sensitivity."]
}

test "a stage that's left out of a file's own list is found, and so is one that's repeated" {
  file = "{station_sheet}{each("", "\nTotal sensitivity: 6e8")}"
  amplified = "{station_sheet}\nAmplifier gain: 32"
  expect fitting_titles(file, amplified)
    == ["The reference's amplifier gain of 32 is missing from the stages."]
  expect fitting_titles(amplified, "{amplified}\nInput gain: 32")
    == ["The reference's amplifier gain of 32 is missing from the stages."]
  expect fitting_titles("{amplified}\nInput gain: 32", amplified)
    == ["The input gain repeats an earlier stage."]
}

test "a gain that both have is tried once, even if it's rounded differently" {
  file = "{station_sheet}\nTotal sensitivity: 2.4e14"
  expect fitting_titles(
    file,
    station_sheet.replace("400000 counts/V", each("2.5 µV/count", "400100 counts/V")),
  ) == ["The digitizer gain is applied twice, through the sensitivity."]
}

test "a 120 s sensor that's misread as 19 s is found" {
  best = diagnosis(misread, misread.replace("(Hz)", "(rad/s)")).suggested[0]
  expect best.causes == [:unit_mislabeled(:radians_per_second)] and best.leftover < 1.001
}

test "the reference tells apart two slips that fit alike" {
  alone = diagnose(channel(factor_in_hertz), none).suggested
  expect alone.map(it => it.causes) == [[:factor_converted_to(:hertz)], [:roots_too_large]]
  expect slips.summarize(alone[1]).leftover == "0.45%"
  found = diagnosis(factor_in_hertz, station_sheet)
  expect found.suggested.map(it => it.causes) == [[:factor_converted_to(:hertz)]]
  other = found.rejected.filter(it => it.causes == [:roots_too_large])
  expect other.map(it => slips.summarize(it).leftover) == ["43%"]
}

test "nothing fits another sensor's file" {
  expect fitting_titles(old_sensor, each(station_sheet, sheet_in_volts)) == []
}

test "neither a phase nor a height that can't be compared brings a suggestion" {
  expect diagnosis(station_sac, station_sheet.replace("1500", "-1500")) == Diagnosis {}
  expect diagnosis(digitizer_twice, sheet_in_volts) == Diagnosis {}
}

test "whatever slip is planted, each mismatch left counts the reference" {
  set_time_limit(120s)
  (sound, baseline) =
    (channel(each(station_sac, station_sheet)), baseline_of(each(station_sheet, sheet_in_volts)))
  for slip in causes.possible_causes(sound, baseline: baseline) {
    found = diagnose(causes.correct(sound, [slip]), none, baseline: baseline)
    for it in found.suggested + found.rejected {
      expect it.leftover >= baseline.compare(it.corrected).mismatch
    }
  }
}
