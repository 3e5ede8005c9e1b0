// Which headline a file and a reference get together.
import ./rules/checks
import ./rules/judgment
import ./testing/outcomes { contents_of, headline, judgment_beside, judgment_of, reference_from }
import ./testing/samples {
  digitizer_twice, factor_in_hertz, misread, old_sensor, sheet_in_volts, station_sac, station_sheet,
}
import ./wording/headlines

const unstable = station_sheet.replace("-80", "80")
const reversed = station_sheet.replace("1500", "-1500")

// Its A0 is right, but 190 s is an unusual period, and would be 30 s in hertz.
const doubted = "Zeros: 0, 0\nPoles: -0.02356 ± 0.02356j\nA0: 1 at 1 Hz\nTotal sensitivity: 6e8"

test "a blank box changes nothing" {
  expect reference_from(each("", " \n\t\r\n"), low: each(0.01, 20.0)) == :blank
  expect headline(each(station_sac, digitizer_twice, misread, old_sensor), reference: "")
    == "This response agrees with itself."
}

test "the reference's check passes within 5%" {
  expect judgment_of(station_sac, reference: station_sheet.replace("1500", each("1500", "1440")))
    == :sound_and_like_reference
  expect judgment_of(station_sheet, reference: station_sheet.replace("1500", "1575"))
    == :sound_and_like_reference
  expect headline(station_sac, reference: station_sheet.replace("1500", "1425"))
    == "This response and the reference differ by 5.3%."
}

test "it has a headline of its own only if it alone fails" {
  expect headline(factor_in_hertz, reference: station_sheet) == "This response is off by ×248."
  whole = contents_of(digitizer_twice)
  seen = checks.measure(whole.channels[0], 2.0, 1.0)
  both = judgment.judge(whole.channels[0], whole, seen, reference: reference_from(station_sheet))
  expect headlines.headline(both) == "This response is off by ×400000."
}

test "each thing that's wrong with a reference is named" {
  expect reference_from("Poles: -0,5") is :unusable(:refused(problem)) and problem.line == 1
  expect reference_from(each("Selamat pagi", "# Later")) == :unusable(:no_response)
  expect reference_from(unstable) == :unusable(:flagged)
  expect reference_from(station_sheet.replace("2304000", "230400")) is :unusable(:misscaled(by))
    and by.is_near(10.0, 0.01)
  expect reference_from("{station_sheet}\nTotal sensitivity: -6e8")
    == :unusable(:wrong_sign(:sensitivity))
  expect reference_from(
    "{station_sheet.replace("V/(m/s)", "V/m")}\nTotal sensitivity: 6e8 counts/(m/s)"
  ) == :unusable(:mixed_labels)
  expect reference_from("{station_sheet}\nKutub: 600") == :unusable(:partly_read(6))
}

test "a band is two rising numbers above zero" {
  bands: List<(F64?, F64?)> = [
    (10.0, 1.0), (1.0, 1.0), (0.0, 1.0), (-2.0, -1.0), (none, 1.0), (1.0, none),
  ]
  for (low, high) in bands {
    expect reference_from(station_sheet, low: low, high: high) == :unusable(:bad_band)
  }
}

test "only the reference's own channel has to be sound, but a flag in any holds back the all-clear" {
  expect judgment_of(
    station_sac,
    reference: "{station_sheet}\n{station_sheet.replace("2304000", "7")}",
  ) == :sound_and_like_reference
  expect judgment_of(station_sac, reference: "{unstable}\n{station_sheet}") == :not_compared
  expect judgment_beside(station_sac, reference_from("{unstable}\n{station_sheet}", index: 1))
    == :reference_flagged
  expect judgment_of(
    station_sac,
    reference: "{station_sac}\n* INPUT UNIT : PA\nPOLES 1\n5 0\nCONSTANT 1",
  ) == :reference_flagged
}

test "what holds back the all-clear is unsure, and takes no other headline" {
  given = reference_from(each(unstable, sheet_in_volts, "{station_sheet}\n{unstable}"))
  expect headlines.tone(judgment_beside(station_sac, given)) == :unsure
  for file in [
    "{station_sac}\nKutub: 600",
    "{station_sac}\n{factor_in_hertz}",
    unstable,
    "{station_sheet}\nTotal sensitivity: -6e8",
  ] {
    alone = judgment_of(file)
    expect alone != :sound and judgment_beside(file, given) == alone
  }
}

test "the reference's doubts don't count, and a match settles none of the file's" {
  expect judgment_of(doubted, reference: doubted) is :doubted(:unusual_period(_))
  expect judgment_beside(station_sheet, reference_from(doubted, low: 1.0, high: 2.0))
    == :sound_and_like_reference
  guessed = old_sensor.replace("1 at 10 Hz", "1")
  expect judgment_of(guessed, reference: old_sensor) is :doubted(:guessed_frequency(_))
  expect judgment_of(old_sensor, reference: guessed) == :sound_and_like_reference
}

test "a phase fault takes any headline that isn't bad already" {
  unsure = each(
    station_sac,
    "{station_sac}\nKutub: 600",
    "{station_sac}\n{factor_in_hertz}",
    station_sac.replace("* SENS", "* "),
  )
  for text in [reversed, sheet_in_volts.replace("1500", "-1500"), "{reversed}\n{unstable}"] {
    expect judgment_of(unsure, reference: text) == :out_of_phase(:reversed)
  }

  expect headlines.tone(:out_of_phase(:reversed)) == :bad
  expect judgment_of("{station_sac}\n{unstable}", reference: reversed) == :flagged_elsewhere
  expect judgment_of(station_sac.replace("5.716e8", "5e8"), reference: reversed) is :misscaled(_)
}
