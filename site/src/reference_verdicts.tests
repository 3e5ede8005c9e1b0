// Which headline a file and a reference get together.
import ./reading/reader
import ./rules/checks
import ./rules/judgment { Judgment }
import ./rules/reference { Reference }
import ./testing/outcomes { read }
import ./testing/samples {
  digitizer_twice, factor_in_hertz, misread, old_sensor, sheet_in_volts, station_sac, station_sheet,
}
import ./wording/headlines

fn assess(text: Str, low: F64? = 0.01, high: F64? = 10.0, channel: Int = 0) -> Reference {
  reference.assess(text, reader.read(text), channel, low, high)
}

fn judge(file: Str, given: Reference) -> Judgment {
  whole = read(file)
  judgment.judge(whole.channels[0], whole, none, reference: given)
}

fn headline(file: Str, text: Str) -> Text { headlines.headline(judge(file, assess(text))) }

const unstable = station_sheet.replace("-80", "80")
const reversed = station_sheet.replace("1500", "-1500")

// Its A0 is right, but 190 s is an unusual period, and would be 30 s in hertz.
const doubted = "Zeros: 0, 0\nPoles: -0.02356 ± 0.02356j\nA0: 1 at 1 Hz\nTotal sensitivity: 6e8"

test "a blank box changes nothing" {
  expect assess(each("", " \n\t\r\n"), low: each(0.01, 20.0)) == :blank
  expect headline(each(station_sac, digitizer_twice, misread, old_sensor), "")
    == "This response agrees with itself."
}

test "the reference's check passes within 5%" {
  expect judge(station_sac, assess(station_sheet.replace("1500", each("1500", "1440"))))
    == :sound_and_like_reference
  expect judge(station_sheet, assess(station_sheet.replace("1500", "1575")))
    == :sound_and_like_reference
  expect headline(station_sac, station_sheet.replace("1500", "1425"))
    == "This response and the reference differ by 5.3%."
}

test "it has a headline of its own only if it alone fails" {
  expect headline(factor_in_hertz, station_sheet) == "This response is off by ×248."
  whole = read(digitizer_twice)
  seen = checks.measure(whole.channels[0], 2.0, 1.0)
  both = judgment.judge(whole.channels[0], whole, seen, reference: assess(station_sheet))
  expect headlines.headline(both) == "This response is off by ×400000."
}

test "each thing that's wrong with a reference is named" {
  expect assess("Poles: -0,5") is :unusable(:refused(problem)) and problem.line == 1
  expect assess(each("Selamat pagi", "# Later")) == :unusable(:no_response)
  expect assess(unstable) == :unusable(:flagged)
  expect assess(station_sheet.replace("2304000", "230400")) is :unusable(:misscaled(by))
    and by.is_near(10.0, 0.01)
  expect assess("{station_sheet}\nTotal sensitivity: -6e8") == :unusable(:wrong_sign(:sensitivity))
  expect assess("{station_sheet.replace("V/(m/s)", "V/m")}\nTotal sensitivity: 6e8 counts/(m/s)")
    == :unusable(:mixed_labels)
  expect assess("{station_sheet}\nKutub: 600") == :unusable(:partly_read(6))
}

test "a band is two rising numbers above zero" {
  bands: List<(F64?, F64?)> = [
    (10.0, 1.0), (1.0, 1.0), (0.0, 1.0), (-2.0, -1.0), (none, 1.0), (1.0, none),
  ]
  for (low, high) in bands {
    expect assess(station_sheet, low: low, high: high) == :unusable(:bad_band)
  }
}

test "only the reference's own channel has to be sound, but a flag in any holds back the all-clear" {
  expect judge(station_sac, assess("{station_sheet}\n{station_sheet.replace("2304000", "7")}"))
    == :sound_and_like_reference
  expect judge(station_sac, assess("{unstable}\n{station_sheet}")) == :not_compared
  expect judge(station_sac, assess("{unstable}\n{station_sheet}", channel: 1)) == :reference_flagged
  expect judge(station_sac, assess("{station_sac}\n* INPUT UNIT : PA\nPOLES 1\n5 0\nCONSTANT 1"))
    == :reference_flagged
}

test "what holds back the all-clear is unsure, and takes no other headline" {
  given = assess(each(unstable, sheet_in_volts, "{station_sheet}\n{unstable}"))
  expect headlines.tone(judge(station_sac, given)) == :unsure
  for file in [
    "{station_sac}\nKutub: 600",
    "{station_sac}\n{factor_in_hertz}",
    unstable,
    "{station_sheet}\nTotal sensitivity: -6e8",
  ] {
    alone = judge(file, :blank)
    expect alone != :sound and judge(file, given) == alone
  }
}

test "the reference's doubts don't count, and a match settles none of the file's" {
  expect judge(doubted, assess(doubted)) is :doubted(:unusual_period(_))
  expect judge(station_sheet, assess(doubted, low: 1.0, high: 2.0)) == :sound_and_like_reference
  guessed = old_sensor.replace("1 at 10 Hz", "1")
  expect judge(guessed, assess(old_sensor)) is :doubted(:guessed_frequency(_))
  expect judge(old_sensor, assess(guessed)) == :sound_and_like_reference
}

test "a phase fault takes any headline that isn't bad already" {
  unsure = each(
    station_sac,
    "{station_sac}\nKutub: 600",
    "{station_sac}\n{factor_in_hertz}",
    station_sac.replace("* SENS", "* "),
  )
  for text in [reversed, sheet_in_volts.replace("1500", "-1500"), "{reversed}\n{unstable}"] {
    expect judge(unsure, assess(text)) == :out_of_phase(:reversed)
  }

  expect headlines.tone(:out_of_phase(:reversed)) == :bad
  expect judge("{station_sac}\n{unstable}", assess(reversed)) == :flagged_elsewhere
  expect judge(station_sac.replace("5.716e8", "5e8"), assess(reversed)) is :misscaled(_)
}
