// The reference on the chart, and under "Your recordings".
import test_tabs { css }
import ./testing/browsing { editor, open_both, path_of, reference_editor, try_best_guess }
import ./testing/samples {
  digitizer_twice, factor_in_hertz, listed_geophone, old_sensor, sheet_in_volts, station_sac,
  station_sheet,
}

with test_tabs

test "the chart and its readout have the reference, for the motion that's plotted" {
  set_time_limit(120s)
  tab = open_both(listed_geophone, listed_geophone.replace("1200", "-120"))
  expect tab.texts(css(".key")) == ["As written: 1000, +90°", "Reference: 100, −90°"]

  // The axis now runs from 10⁻³ to 10⁴.
  expect path_of(tab, ".amplitude path.reference").contains("L50.00,28.57 ")
  expect path_of(tab, ".phase path.reference").contains("L50.00,75.00 ")
  tab.click("Displacement")
  expect tab.texts(css(".key"))[1] == "Reference: 628, 0°"
  tab.type(reference_editor, listed_geophone.replace("-0.6", "0.6"))
  expect tab.count(css("path.reference, .key.reference")) == 0
}

test "a reference that gives only a shape meets the file at 1 Hz, or else the correction" {
  set_time_limit(120s)
  tab = open_both(factor_in_hertz, sheet_in_volts)
  expect tab.texts(css(".key"))
    == ["As written: 2.42×10⁶, −1°", "Reference, made equal at 1 Hz: 2.42×10⁶, −1°"]
  try_best_guess(tab)
  expect tab.texts(css(".key"))[2] == "Reference, made equal at 1 Hz: 6×10⁸, −1°"
}

test "the old sensor's file makes waves too large, if the reference is right" {
  set_time_limit(120s)
  tab = open_both(old_sensor, station_sheet)
  expect tab.has_text(css(".recordings"), "If the reference is right")
  expect tab.texts(css(".trace strong"))
    == ["×3530 too large", "×12.5 too large", "×8.81 too large"]
  expect tab.texts(css(".magnitude")) == ["Magnitude +3.55", "Magnitude +1.10", "Magnitude +0.94"]
  tab.type(reference_editor, sheet_in_volts)
  expect tab.count(css(".trace")) == 0
}

test "the traces give way to an explanation's, and go when the heights agree" {
  set_time_limit(120s)
  tab = open_both(digitizer_twice, station_sheet.replace("1500", "1440"))
  expect tab.texts(css(".trace strong"))[1] == "×417000 too small"
  try_best_guess(tab)
  expect tab.has_text(css(".recordings"), "If the explanation that you're trying is right")
  expect tab.texts(css(".trace strong"))[1] == "×400000 too small"
  tab.type(editor, station_sac)
  expect tab.count(css(".trace")) == 0
}

test "three curves and their keys fit a phone" {
  set_time_limit(120s)
  tab = open_both(factor_in_hertz, "{sheet_in_volts}\n{station_sheet}")
  try_best_guess(tab)
  tab.resize(360, 800)
  expect tab.count(css(".key")) == 3 and not tab.overflows_horizontally(css("html"))
  expect not tab.overflows_horizontally(css(".readout"))
  expect tab.bounding_box(css(".reference .drop-zone")).width >= 300.0
}
