// What a reference adds to the explanations.
import ./rules/causes
import ./rules/explanations { Diagnosis, diagnose }
import ./testing/outcomes { baseline_of, channel }
import ./testing/samples {
  digitizer_twice, factor_in_hertz, misread, old_sensor, sheet_in_volts, station_sac, station_sheet,
}
import ./wording/slips

fn diagnosis(file: Str, reference: Str) -> Diagnosis {
  diagnose(channel(file), none, baseline: baseline_of(reference))
}

fn fitting(file: Str, reference: Str) -> List<Text> {
  diagnosis(file, reference).suggested.filter(it => it.fits()).map(it => slips.summarize(it).title)
}

const twice = "The reference's digitizer gain of 400000 is applied twice, through the sensitivity."

test "a gain that's in both totals twice is found from the reference's stages" {
  with_sensor_gain = "* INSTGAIN : 1500 (M/S)\n{station_sac}"
  expect fitting(digitizer_twice, each(station_sheet, with_sensor_gain)) == [twice]
  expect diagnosis(digitizer_twice, station_sheet).suggested[0].leftover < 1.001
}

test "so is one that's left out of both" {
  file = station_sac.replace(": 6e8", ": 1500").replace("3.4296e17", "8.574e11")
  expect fitting(file, station_sheet)
    == ["The reference's digitizer gain of 400000 is missing from the sensitivity."]
}

test "a stage that's left out of a file's own list is found, and so is one that's repeated" {
  file = "{station_sheet}{each("", "\nTotal sensitivity: 6e8")}"
  amplified = "{station_sheet}\nAmplifier gain: 32"
  expect fitting(file, amplified)
    == ["The reference's amplifier gain of 32 is missing from the stages."]
  expect fitting(amplified, "{amplified}\nInput gain: 32")
    == ["The reference's amplifier gain of 32 is missing from the stages."]
  expect fitting("{amplified}\nInput gain: 32", amplified)
    == ["The input gain repeats an earlier stage."]
}

test "a gain that both have is tried once, even if it's rounded differently" {
  file = "{station_sheet}\nTotal sensitivity: 2.4e14"
  expect fitting(
    file,
    station_sheet.replace("400000 counts/V", each("2.5 µV/count", "400100 counts/V")),
  ) == ["The digitizer gain is applied twice, through the sensitivity."]
}

test "a 120 s sensor that's misread as 19 s is found" {
  best = diagnosis(misread, misread.replace("(Hz)", "(rad/s)")).suggested[0]
  expect best.causes == [:unit_mislabeled(:radians_per_second)] and best.leftover < 1.001
}

test "the reference tells apart two slips that fit alike" {
  alone = diagnose(channel(factor_in_hertz), none).suggested
  expect alone.map(it => it.causes) == [[:factor_converted_to(:hertz)], [:roots_too_large]]
  expect slips.summarize(alone[1]).leftover == "0.45%"
  found = diagnosis(factor_in_hertz, station_sheet)
  expect found.suggested.map(it => it.causes) == [[:factor_converted_to(:hertz)]]
  other = found.rejected.filter(it => it.causes == [:roots_too_large])
  expect other.map(it => slips.summarize(it).leftover) == ["43%"]
}

test "nothing fits another sensor's file" {
  expect fitting(old_sensor, each(station_sheet, sheet_in_volts)) == []
}

test "neither a phase nor a height that can't be compared brings a suggestion" {
  expect diagnosis(station_sac, station_sheet.replace("1500", "-1500")) == Diagnosis {}
  expect diagnosis(digitizer_twice, sheet_in_volts) == Diagnosis {}
}

test "whatever slip is planted, each mismatch left counts the reference" {
  set_time_limit(120s)
  (sound, baseline) =
    (channel(each(station_sac, station_sheet)), baseline_of(each(station_sheet, sheet_in_volts)))
  for slip in causes.possible_causes(sound, baseline: baseline) {
    found = diagnose(causes.correct(sound, [slip]), none, baseline: baseline)
    for it in found.suggested + found.rejected {
      expect it.leftover >= baseline.compare(it.corrected).mismatch
    }
  }
}
