// Giving the page a reference, and what becomes of it.
import test_tabs { becomes_true, css, open_tab }
import ./examples { Example }
import ./testing/browsing {
  editor, open_both, open_with, reference_editor, set_band, try_best_guess,
}
import ./testing/outcomes { all_clear_with_reference }
import ./testing/samples { digitizer_twice, old_sensor, station_sac, station_sheet }

with test_tabs

test "a reference stays through a reload and a change of file, until it's cleared" {
  set_time_limit(300s)
  tab = open_both(station_sac, station_sheet)
  expect tab.texts(css(".tone-good h2")) == [all_clear_with_reference]
  tab.reload()
  expect tab.texts(css(".tone-good h2")) == [all_clear_with_reference]
  tab.click("Clear the reference")
  expect tab.texts(css(".tone-good h2")) == ["This response agrees with itself."]
  tab.click("Undo")
  expect tab.value(editor) == station_sac and tab.is_visible(all_clear_with_reference)
  for button in ["Gain twice", "Clear"] {
    tab.click(button)
    expect tab.value(reference_editor) == station_sheet
  }
}

test "a reference is kept even if it's an example's text, and the page says if it can't be" {
  set_time_limit(300s)
  warning = "This browser can't keep this text, so copy it before you leave."
  tab = open_both(station_sac, Example.sound.contents())
  tab.reload()
  expect tab.value(reference_editor) == Example.sound.contents() and not tab.is_visible(warning)
  tab.set_storage_full(true)
  tab.type(reference_editor, "{Example.sound.contents()}# Checked.")
  expect tab.texts(css(".reference .warning")) == [warning]
}

test "each tab keeps its own reference, or its lack of one, and a new tab has the latest" {
  set_time_limit(300s)
  (without, first) = (open_with(station_sac), open_both(station_sac, station_sheet))
  second = open_tab("/")
  expect second.value(reference_editor) == station_sheet
  second.type(reference_editor, old_sensor)
  for (tab, own) in [(without, ""), (first, station_sheet), (second, old_sensor)] {
    tab.reload()
    expect tab.value(reference_editor) == own
  }
}

test "a reference can be dropped, and has its own choice of channel" {
  set_time_limit(300s)
  tab = open_with("{station_sac}\n{station_sac}")
  tab.add_file("two.txt", "text/plain", "{old_sensor}\n{station_sheet}".bytes)
  tab.drop_files(css(".reference .drop-zone"), ["two.txt"])
  expect becomes_true(2s, () => tab.is_visible("This response and the reference differ by ×72500."))
  tab.type("Reference's channel", "2. Unnamed")
  expect tab.is_visible(all_clear_with_reference) and tab.value("Channel") == "0"
  tab.click("Nothing wrong")
  expect tab.value("Reference's channel") == "1"

  // The choice was made for the last text.
  tab.drop_files(css(".reference .drop-zone"), ["two.txt"])
  expect becomes_true(2s, () => tab.value("Reference's channel") == "0")
}

test "changing the reference, its channel or the band switches an explanation off" {
  set_time_limit(300s)
  tab = open_both(digitizer_twice, "{station_sheet}\n{station_sheet}")
  for step in ["edit", "channel", "low", "high", "clear"] {
    try_best_guess(tab)
    expect tab.count(css("input:checked")) == 1
    match step {
      "edit" => tab.type(reference_editor, "{station_sheet}\n{station_sheet}\n")
      "channel" => tab.type("Reference's channel", "2. Unnamed")
      "low" => tab.type("Band's lowest frequency", "0.02")
      "high" => tab.type("Band's highest frequency", "5")
      else => {
        tab.click("Clear the reference")
        tab.click("Undo")
      }
    }

    expect tab.count(css(".suggestion")) == 1 and tab.count(css("input:checked")) == 0
  }
}

test "the band starts as 0.01 to 10 Hz, and means nothing without a reference" {
  set_time_limit(300s)
  tab = open_with(station_sac)
  expect tab.value("Band's lowest frequency") == "0.01"
  expect tab.value("Band's highest frequency") == "10"
  before = tab.texts(css(".results"))
  set_band(tab, "10", "1")
  tab.type(reference_editor, " \n")
  expect tab.texts(css(".results")) == before
  tab.type(reference_editor, station_sheet)
  for (low, high, is_usable) in [
    ("1", "2", true), ("x", "2", false), ("1", "", false), ("0", "2", false),
  ] {
    set_band(tab, low, high)
    expect tab.is_visible(all_clear_with_reference) == is_usable
  }
}
