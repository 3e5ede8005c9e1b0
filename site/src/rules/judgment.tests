import ../testing/descriptions { broadband, roots }
import ../testing/outcomes {
  contents_of, headline, is_cleared, judgment_beside, judgment_of, reference_from,
}
import ../testing/samples {
  digitizer_twice, factor_in_hertz, old_sensor, sheet_in_volts, station_sac, station_sheet,
  unstable_sheet,
}
import ../wording/headlines
import ./complex { Complex, origin }

fn judge_alone(file: Description, measurement: Measurement?) -> Judgment {
  judge(file, Contents { channels: [file] }, measurement)
}

expect judge_alone(broadband(), none) == :sound

expect judge_alone(Description { ..broadband(), factor: none, sensitivity: none }, none)
  == :too_little

expect judge_alone(Description { ..broadband(), sensitivity: 9.6e9 }, none) == :misscaled(2.0)
expect judge_alone(Description { ..broadband(), zeros: roots([origin]) }, none) is :tilted(_)
expect judge_alone(broadband(), checks.measure(broadband(), 4.0, 1.0)) == :unlike_recordings(4.0)

test "a lost minus sign changes no amplitude, and still takes the headline" {
  var file = broadband()
  file.poles[4].at = Complex(1000.0, 0.0)
  expect run_checks(file, none).all(check => check.agrees())
  expect judge_alone(file, none) == :flagged
}

test "recordings that are near enough don't set the figure for a total that isn't" {
  file = Description { ..broadband(), sensitivity: 5.1e9 }
  expect judge_alone(file, checks.measure(file, 1.15, 1.0)) == :misscaled(1.0625)
}

test "an unusual curve whose numbers agree is neither cleared nor blamed" {
  file = Description { poles: roots([Complex(-1.0, 0.0)]), factor: 1.0, frequency: 1e-6 }
  expect judge_alone(file, none) == :unknown_motion
}

test "a missing zero isn't cleared because the curve is an unusual one" {
  // An accelerometer with a high-pass filter needs two zeros for velocity.
  expect not is_cleared(
    "Zeros: 0\nPoles: -0.06, -222.1±222.1j\nA0: 98660 at 1 Hz\nSensor gain: 1 V/(m/s)"
  )
}

test "a CONSTANT with a gain in it twice isn't cleared because A0 is right" {
  expect not is_cleared("* A0 : 1\nZEROS 3\nPOLES 2\n-0.04 0.04\n-0.04 -0.04\nCONSTANT 9e11")
}

// Which headline a file and a reference get together.

const reversed = station_sheet.replace("1500", "-1500")

// Its A0 is right, but 190 s is an unusual period, and would be 30 s in hertz.
const doubted = "Zeros: 0, 0\nPoles: -0.02356 ± 0.02356j\nA0: 1 at 1 Hz\nTotal sensitivity: 6e8"

test "the reference's check passes within 5%" {
  expect judgment_of(station_sac, reference: station_sheet.replace("1500", each("1500", "1440")))
    == :sound_and_like_reference
  expect judgment_of(station_sheet, reference: station_sheet.replace("1500", "1575"))
    == :sound_and_like_reference
  expect headline(station_sac, reference: station_sheet.replace("1500", "1425"))
    == "This response and the reference differ by 5.3%."
}

test "that check has a headline of its own only if it alone fails" {
  expect headline(factor_in_hertz, reference: station_sheet) == "This response is off by ×248."
  whole = contents_of(digitizer_twice)
  seen = checks.measure(whole.channels[0], 2.0, 1.0)
  both = judge(whole.channels[0], whole, seen, reference: reference_from(station_sheet))
  expect headlines.headline(both) == "This response is off by ×400000."
}

test "only the reference's own channel has to be sound, but a flag in any holds back the all-clear" {
  expect judgment_of(
    station_sac,
    reference: "{station_sheet}\n{station_sheet.replace("2304000", "7")}",
  ) == :sound_and_like_reference
  expect judgment_of(station_sac, reference: "{unstable_sheet}\n{station_sheet}") == :not_compared
  expect judgment_beside(station_sac, reference_from("{unstable_sheet}\n{station_sheet}", index: 1))
    == :reference_flagged
  expect judgment_of(
    station_sac,
    reference: "{station_sac}\n* INPUT UNIT : PA\nPOLES 1\n5 0\nCONSTANT 1",
  ) == :reference_flagged
}

test "what holds back the all-clear is unsure, and takes no other headline" {
  given = reference_from(each(unstable_sheet, sheet_in_volts, "{station_sheet}\n{unstable_sheet}"))
  expect headlines.tone(judgment_beside(station_sac, given)) == :unsure
  for file in [
    "{station_sac}\nKutub: 600",
    "{station_sac}\n{factor_in_hertz}",
    unstable_sheet,
    "{station_sheet}\nTotal sensitivity: -6e8",
  ] {
    alone = judgment_of(file)
    expect alone != :sound and judgment_beside(file, given) == alone
  }
}

test "the reference's doubts don't count, and a match settles none of the file's" {
  expect judgment_of(doubted, reference: doubted) is :doubted(:unusual_period(_))
  expect judgment_beside(station_sheet, reference_from(doubted, low: 1.0, high: 2.0))
    == :sound_and_like_reference
  guessed = old_sensor.replace("1 at 10 Hz", "1")
  expect judgment_of(guessed, reference: old_sensor) is :doubted(:guessed_frequency(_))
  expect judgment_of(old_sensor, reference: guessed) == :sound_and_like_reference
}

test "a phase fault takes any headline that isn't bad already" {
  unsure = each(
    station_sac,
    "{station_sac}\nKutub: 600",
    "{station_sac}\n{factor_in_hertz}",
    station_sac.replace("* SENS", "* "),
  )
  for text in [reversed, sheet_in_volts.replace("1500", "-1500"), "{reversed}\n{unstable_sheet}"] {
    expect judgment_of(unsure, reference: text) == :out_of_phase(:reversed)
  }

  expect headlines.tone(:out_of_phase(:reversed)) == :bad
  expect judgment_of("{station_sac}\n{unstable_sheet}", reference: reversed) == :flagged_elsewhere
  expect judgment_of(station_sac.replace("5.716e8", "5e8"), reference: reversed) is :misscaled(_)
}
