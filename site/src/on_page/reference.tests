// What the page says of a file and its reference.
import test_tabs { BrowserTab, css }
import ../testing/browsing { editor, open_both, open_with, reference_editor, set_band }
import ../testing/outcomes { all_clear_with_reference }
import ../testing/samples {
  digitizer_twice, factor_in_hertz, misread, old_sensor, sheet_in_volts, station_sac, station_sheet,
}

with test_tabs

const whole_band = "from 0.01 to 10 Hz"

fn leads(tab: BrowserTab) -> List<Text> { tab.texts(css(".verdict .lead")) }

fn notes(tab: BrowserTab) -> List<Text> { tab.texts(css(".verdict .note")) }

fn listed(tab: BrowserTab) -> List<Text> { tab.texts(css(".checks li:last-child :is(h3, .badge)")) }

test "a file that's within 5% of its sheet is cleared, with the band and the mismatch" {
  set_time_limit(300s)
  tab = open_both(station_sac, station_sheet)
  expect tab.texts(css(".tone-good h2")) == [all_clear_with_reference]
    and listed(tab) == ["The reference", "Agrees"]
  agree = "Compared {whole_band}, its amplitudes agree with the reference's. The mismatch is"
  expect leads(tab) == ["{agree} 0.016%, across the band."]
  tab.type(reference_editor, station_sheet.replace("1500", "1440"))
  expect tab.is_visible(all_clear_with_reference)
    and leads(tab) == ["{agree} 4.2%, across the band."]
  tab.type(reference_editor, station_sheet.replace("1500", "1425"))
  expect tab.texts(css(".tone-bad h2")) == ["This response and the reference differ by 5.3%."]
  expect leads(tab)
    .has("Compared {whole_band}, it differs from the reference by 5.3%, across the band.")
  expect listed(tab) == ["The reference", "Off by 5.3%"]
  tab.type(reference_editor, "")
  expect tab.is_visible("This response agrees with itself.") and leads(tab) == []
  expect listed(tab) == ["Kind of motion", "Agrees"]
}

test "a gain that's in both totals twice is the best guess" {
  set_time_limit(120s)
  tab = open_both(digitizer_twice, station_sheet)
  expect tab.texts(css(".tone-bad h2")) == ["This response and the reference differ by ×400000."]
  expect leads(tab) == [
    "Compared {whole_band}, it differs from the reference by ×400000, across the band.",
    "Best guess: The reference's digitizer gain of 400000 is applied twice, through the sensitivity. Mending that would leave a mismatch of 0.016%.",
  ]
}

test "a misread sensor shows in amplitude, in phase or not at all, as the band narrows" {
  set_time_limit(300s)
  tab = open_both(misread, misread.replace("(Hz)", "(rad/s)"))
  expect leads(tab)[0]
    == "Compared {whole_band}, it differs from the reference by ×22.5, at 0.01 Hz."
  expect leads(tab)[1].starts_with("Best guess: The poles, zeros and A0 are really in rad/s.")
  set_band(tab, "1", "10")
  expect tab.texts(css(".tone-bad h2"))
    == ["The phases differ from the reference's, by 16° at 10 Hz."]
  expect leads(tab)[0]
    == "Compared from 1 to 10 Hz, its amplitudes agree with the reference's. The mismatch is 1.6%, at 10 Hz."
  expect tab.count(css(".suggestion")) == 0 and listed(tab) == ["The reference", "Phases differ"]
  set_band(tab, "1", "2")
  expect tab.is_visible(all_clear_with_reference)
    and leads(tab)[0].starts_with("Compared from 1 to 2 Hz,")
  set_band(tab, "10", "1")
  expect tab.count(css(".tone-unsure")) == 1 and leads(tab)[0].starts_with("The band can't be used")
  expect listed(tab) == ["The reference", "Not checked"]
}

test "a file that's off by itself keeps its headline, and one explanation of two" {
  set_time_limit(300s)
  tab = open_with(factor_in_hertz)
  expect tab.is_visible("This response is off by ×248.") and tab.count(css(".suggestion")) == 2
  tab.paste(reference_editor, station_sheet)
  expect tab.is_visible("This response is off by ×248.")
  expect tab.texts(css(".suggestion h3")) == ["A0 is scaled for hertz, unlike the poles."]
  tab.click(css("summary"))
  expect tab.texts(css(".rejected li"))
    .has("The poles and zeros have a factor of 2π too many. Leaves 43%")
}

test "the verdict first says that a file which nothing explains may be another sensor's" {
  set_time_limit(120s)
  tab = open_both(old_sensor, station_sheet)
  expect tab.texts(css(".verdict p"))[..2] == [
    "This may be another sensor's file. It's a seismometer with a period of 1 s, giving 6.8×10⁷ counts per m/s at 10 Hz. The reference is a seismometer with a period of 120 s, giving 6×10⁸ counts per m/s at 1 Hz.",
    "Compared {whole_band}, it differs from the reference by ×72500, at 0.01 Hz.",
  ]

  expect tab.count(css(".suggestion .success")) == 0
}

test "a reference in volts gives only the shape" {
  set_time_limit(300s)
  tab = open_both(station_sac, sheet_in_volts)
  for file in [station_sac, digitizer_twice] {
    tab.type(editor, file)
    expect tab.texts(css(".tone-unsure h2"))
      == ["The shapes agree, but the heights couldn't be compared."]
    expect leads(tab)[0].starts_with("Only the shapes were compared, {whole_band}, and they agree.")
    expect leads(tab)[1]
      .ends_with("the reference needs a line such as “Digitizer gain: 400000 counts/V”.")
    expect tab.count(css(".suggestion")) == 0 and listed(tab) == ["The reference", "Shapes agree"]
  }

  tab.type(editor, old_sensor)
  expect leads(tab)[1].ends_with("It differs in shape from the reference by ×5810, at 0.01 Hz.")
}

test "reversed polarity takes the headline, or is a note under a bad one" {
  set_time_limit(300s)
  detail =
    "The polarity is reversed from the reference's, as the phases differ by over 170° throughout."
  tab = open_both(station_sac, station_sheet.replace("1500", "-1500"))
  expect tab.texts(css(".tone-bad h2")) == ["The polarity is reversed from the reference's."]
  expect leads(tab)[0].contains("amplitudes agree") and leads(tab)[1] == detail
  expect tab.count(css(".suggestion")) == 0
  tab.type(editor, "{station_sac}\nPOLES 1\n5 0")
  expect tab.is_visible("Poles or zeros are flagged elsewhere in this file.") and leads(tab) == []
  expect notes(tab).size == 2
    and notes(tab)[0].contains("amplitudes agree")
    and notes(tab)[1] == detail
}

test "a reference that's flagged, or off by itself, isn't used" {
  set_time_limit(300s)
  headline = "The file's own numbers agree, but it wasn't compared with the reference."
  flag = "Unstable pole Line 2 of the reference: 80 has a positive real part, so the output would grow without end. Was a minus sign lost?"
  tab = open_both(station_sac, station_sheet.replace("-80", "80"))
  expect tab.texts(css(".tone-unsure h2")) == [headline] and tab.texts(css(".flags li")) == [flag]
  expect tab.count(css(".comparison, .suggestion")) == 0
  tab.type(editor, "")
  expect tab.texts(css(".flags li")) == [flag]
  tab.type(editor, station_sac)
  tab.type(reference_editor, station_sheet.replace("2304000", "230400"))
  expect tab.texts(css(".tone-unsure h2")) == [headline] and tab.count(css(".flags li")) == 0
  expect leads(tab) == ["The reference isn't used, since it's off by ×10 itself."]
}

test "a refused reference's reason is given, under any headline" {
  set_time_limit(120s)
  tab = open_both(factor_in_hertz, "Zeros: 0\nPoles: -0,5")
  expect tab.is_visible("This response is off by ×248.")
  expect notes(tab)[0]
    .starts_with("The reference isn't used, since it was refused at line 2. A comma")
}

test "the reference's doubts are notes" {
  set_time_limit(120s)
  tab = open_both(old_sensor, old_sensor.replace("1 at 10 Hz", "1"))
  expect tab.is_visible(all_clear_with_reference) and notes(tab).size == 1
  expect notes(tab)[0].starts_with("In the reference: A0 is right only if it was set at ")
}

test "a match doesn't settle the file's doubt, or come before it" {
  set_time_limit(120s)
  tab = open_both(old_sensor.replace("1 at 10 Hz", "1"), old_sensor)
  expect tab.texts(css(".tone-unsure h2"))
    == ["The numbers agree, but only at a guessed frequency."]
  expect tab.texts(css(".verdict p"))[0].starts_with("A0 is right only if")
  expect notes(tab)[0].contains("its amplitudes agree with the reference's")
}

test "absurd references and bands are shown without a false all-clear" {
  set_time_limit(300s)
  tab = open_with(station_sac)
  for reference in [
    station_sheet.replace("1500", "0"), station_sheet.replace("1500", "1e308"), "Zeros (Hz): 0±1j",
    "Poles (Hz): -1e308", "POLES 0",
  ] {
    tab.type(reference_editor, reference)
    for topic in ["Convert", "Diagnosis"] { tab.click(topic) }
    expect tab.count(css(".chart")) == 1 and tab.count(css(".tone-good")) == 0
  }

  tab.type(reference_editor, station_sheet)
  set_band(tab, "1e-300", "1e308")
  expect tab.count(css(".comparison")) == 1 and tab.count(css(".tone-good")) == 0
}

test "the band starts as 0.01 to 10 Hz, and means nothing without a reference" {
  set_time_limit(300s)
  tab = open_with(station_sac)
  expect tab.value("Band's lowest frequency") == "0.01"
  expect tab.value("Band's highest frequency") == "10"
  before = tab.texts(css(".results"))
  set_band(tab, "10", "1")
  tab.type(reference_editor, " \n")
  expect tab.texts(css(".results")) == before
  tab.type(reference_editor, station_sheet)
  for (low, high, is_usable) in [
    ("1", "2", true), ("x", "2", false), ("1", "", false), ("0", "2", false),
  ] {
    set_band(tab, low, high)
    expect tab.is_visible(all_clear_with_reference) == is_usable
  }
}
