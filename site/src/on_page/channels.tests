// Texts with several channels, and choosing among them.
import test_tabs { becomes_true, css }
import ../examples { Example }
import ../testing/browsing {
  download, editor, open_both, open_with, reference_editor, shown_headline, verdict_says,
}
import ../testing/outcomes { all_clear_with_reference }
import ../testing/samples {
  barometer_sac, broadband_sac, broadband_sheet, calibrated_geophone, listed_geophone, old_sensor,
  station_sac, station_sheet,
}

with test_tabs

test "a bad pole is flagged even in a channel that isn't showing" {
  tab = open_with("{listed_geophone}\nZeros: 0\nPoles: 5")
  expect tab.is_visible("Poles or zeros are flagged in 1 of them.")
  expect tab.texts(css(".tone-bad h2")) == ["Poles or zeros are flagged elsewhere in this file."]
  tab.type("Channel", "2. Unnamed (flagged)")
  expect tab.texts(css(".flags .badge")) == ["Unstable pole"]
  tab.type(editor, listed_geophone)
  expect tab.is_visible("This response agrees with itself.")
}

test "the old sensor's epoch doesn't clear a file in which the new sensor's is wrong" {
  new_epoch = Example.gain_twice.contents()
  tab = open_with(new_epoch.replace("7.29E+10", "2.28E+09").replace("2026", "2019") + new_epoch)
  expect tab.texts(css(".tone-unsure h2"))
    == ["Another channel or epoch in this file needs a look."]
  expect tab.texts(css(".channel-picker option"))
    == ["1. XX.KWAH.00.EHZ, from 2019.318", "2. XX.KWAH.00.EHZ, from 2026.318 (needs a look)"]
}

test "each channel has its own poles" {
  set_time_limit(120s)
  tab = open_with(
    "Name: Z\n{calibrated_geophone}\nName: N\n{calibrated_geophone.replace("1 Hz", "2 Hz")}"
  )
  expect tab.texts(css(".channel-picker option")) == ["1. Z", "2. N"]
  expect verdict_says(tab, "give the poles −0.6 ± 0.8j Hz.")
  tab.type("Channel", "2. N")
  expect verdict_says(tab, "give the poles −1.2 ± 1.6j Hz.")
}

test "a seismometer is cleared beside a barometer, with the same numbers" {
  set_time_limit(300s)
  tab = open_with(broadband_sac)
  (alone, checked) = (download(tab), tab.texts(css(".checks p")))
  for text in ["{barometer_sac}\n{broadband_sac}", "{broadband_sac}\n{barometer_sac}"] {
    tab.type(editor, text)
    expect tab.texts(css(".tone-good h2")) == ["This response agrees with itself."]
    expect tab.texts(css(".note"))
      == ["Left out for having no poles and zeros for ground motion: 1 channel."]
    expect download(tab) == alone and tab.texts(css(".checks p")) == checked
  }

  tab.type(editor, barometer_sac)
  expect tab.texts(css(".alert")) == [
    "Line 2: This channel records pressure or voltage, and the file has no channel of ground motion.",
  ]
}

test "a reference can be dropped, and has its own choice of channel" {
  set_time_limit(300s)
  tab = open_with("{station_sac}\n{station_sac}")
  tab.add_file("two.txt", "text/plain", "{old_sensor}\n{station_sheet}".bytes)
  tab.drop_files(css(".reference .drop-zone"), ["two.txt"])
  expect becomes_true(2s, () => tab.is_visible("This response and the reference differ by ×72500."))
  tab.type("Reference's channel", "2. Unnamed")
  expect tab.is_visible(all_clear_with_reference) and tab.value("Channel") == "0"
  tab.click("Nothing wrong")
  expect tab.value("Reference's channel") == "1"

  // The choice was made for the last text.
  tab.drop_files(css(".reference .drop-zone"), ["two.txt"])
  expect becomes_true(2s, () => tab.value("Reference's channel") == "0")
}

test "if the reference's chosen channel is deleted, its first is used again" {
  set_time_limit(300s)
  tab = open_both(broadband_sheet, "{broadband_sheet}\n{broadband_sheet.replace("1500", "750")}")
  expect shown_headline(tab) == all_clear_with_reference
  tab.type("Reference's channel", "2. Unnamed")
  expect shown_headline(tab) == "This response and the reference differ by ×2."
  tab.type(reference_editor, broadband_sheet)
  expect shown_headline(tab) == all_clear_with_reference
    and tab.count(css(".reference-picker")) == 0
}
