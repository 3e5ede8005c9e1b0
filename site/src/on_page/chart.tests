// The curves, and the readout of their values.
import test_tabs { css }
import ../testing/browsing { open_both, open_with, path_of, reference_editor, try_best_guess }
import ../testing/samples { factor_in_hertz, listed_geophone, sheet_in_volts }

with test_tabs

test "the curve passes through the right places on its axes" {
  tab = open_with(listed_geophone)
  expect tab.texts(css("#chart-title")) == ["Sensitivity V per m/s"]
  expect tab.texts(css(".tick.below")) == ["0.01", "0.1", "1", "10", "100"]
  expect tab.texts(css(".amplitude .tick")) == ["10⁻²", "10⁻¹", "10⁰", "10¹", "10²", "10³", "10⁴"]
  expect path_of(tab, ".amplitude path.written").contains("L50.00,16.67 ")
  expect path_of(tab, ".phase path.written").contains("L50.00,25.00 ")

  // For acceleration it's 1000 / 2π, on an axis from 10⁻¹ to 10³.
  tab.click("Acceleration")
  expect tab.texts(css("#chart-title")) == ["Sensitivity V per m/s²"]
  expect path_of(tab, ".amplitude path.written").contains("L50.00,19.95 ")
  expect path_of(tab, ".phase path.written").contains("L50.00,50.00 ")
}

test "the curve can be read at a frequency that's typed or pointed at" {
  tab = open_with(listed_geophone)
  expect tab.texts(css(".key")) == ["As written: 1000, +90°"]
  tab.type("Frequency to read at", "0.01")
  expect tab.texts(css(".key")) == ["As written: 0.12, +179°"]
  tab.type("Frequency to read at", each("", "0", "-1"))
  expect tab.texts(css(".key")) == ["As written"]
  tab.hover(css(".amplitude"))
  expect tab.value("Frequency to read at").to_float()?.is_near(1.0, 0.02) == true
}

test "the corrected curve has its own phase and readout, for the motion that's plotted" {
  tab = open_with("ZEROS 2\nPOLES 2\n-3.769911 5.026548\n-3.769911 -5.026548\nCONSTANT 1200")
  try_best_guess(tab)
  expect tab.texts(css(".tried h3")) == ["A zero at the origin is missing."]
  expect tab.texts(css(".key")) == ["As written: 159, 0°", "Corrected: 1000, +90°"]
  expect path_of(tab, ".phase path.written").contains("L50.00,50.00 ")
  expect path_of(tab, ".phase path.corrected").contains("L50.00,25.00 ")
}

test "the chart and its readout have the reference, for the motion that's plotted" {
  set_time_limit(120s)
  tab = open_both(listed_geophone, listed_geophone.replace("1200", "-120"))
  expect tab.texts(css(".key")) == ["As written: 1000, +90°", "Reference: 100, −90°"]

  // The axis now runs from 10⁻³ to 10⁴.
  expect path_of(tab, ".amplitude path.reference").contains("L50.00,28.57 ")
  expect path_of(tab, ".phase path.reference").contains("L50.00,75.00 ")
  tab.click("Displacement")
  expect tab.texts(css(".key"))[1] == "Reference: 628, 0°"
  tab.type(reference_editor, listed_geophone.replace("-0.6", "0.6"))
  expect tab.count(css("path.reference, .key.reference")) == 0
}

test "a reference that gives only a shape meets the file at 1 Hz, or else the correction" {
  set_time_limit(120s)
  tab = open_both(factor_in_hertz, sheet_in_volts)
  expect tab.texts(css(".key"))
    == ["As written: 2.42×10⁶, −1°", "Reference, made equal at 1 Hz: 2.42×10⁶, −1°"]
  try_best_guess(tab)
  expect tab.texts(css(".key"))[2] == "Reference, made equal at 1 Hz: 6×10⁸, −1°"
}
