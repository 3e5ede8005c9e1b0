// What the page makes of a natural frequency and a damping.
import test_tabs { BrowserTab, css, role }
import ../testing/browsing {
  download, editor, open_both, open_with, reference_editor, shown_headline, verdict_says,
}
import ../testing/outcomes { all_clear }
import ../testing/samples {
  calibrated_accelerometer, calibrated_geophone, geophone_gains, high_poles, old_sensor,
  recalibrated,
}

with test_tabs

const origin_row = "   0.000000e+00   0.000000e+00\n"

fn readout(tab: BrowserTab) -> Text { tab.texts(css(".key"))[0] }

test "a geophone is cleared, drawn and downloaded, by its frequency or its period" {
  set_time_limit(120s)
  tab = open_with(each(calibrated_geophone, "Natural period: 1 s\nDamping: 60%\n{geophone_gains}"))
  expect shown_headline(tab) == all_clear and verdict_says(tab, "give the poles −0.6 ± 0.8j Hz.")
  expect readout(tab) == "As written: 5.67×10⁷, +90°"
  written = download(tab)
  expect written.contains("* FREQUENCY   : 1.000000e+02 Hz\n")
  expect written.ends_with(
    "ZEROS 3\n{origin_row.repeat(3)}" + """
      POLES 2
        -3.769911e+00   5.026548e+00
        -3.769911e+00  -5.026548e+00
      CONSTANT 6.799810e+07\n
      """
  )

  tab.type(editor, written)
  expect shown_headline(tab) == all_clear
}

test "a damping of 1 or more gives real poles, and no flag" {
  set_time_limit(120s)
  tab = open_with("Natural period: 0.5 s\nDamping: 1.25\n{geophone_gains}")
  expect verdict_says(tab, "give the poles −1 and −4 Hz.") and tab.count(css(".flags li")) == 0
  expect readout(tab) == "As written: 1.17×10⁷, +121°"
  tab.type(editor, "Natural period: 0.5 s\nDamping: 1\n{geophone_gains}")
  expect verdict_says(tab, "give the poles −2 and −2 Hz.") and tab.count(css(".flags li")) == 0
  expect readout(tab) == "As written: 1.36×10⁷, +127°"
}

test "an accelerometer gets no zeros" {
  set_time_limit(120s)
  tab = open_with(calibrated_accelerometer)
  expect verdict_says(tab, "give the poles −30 ± 40j Hz.") and not verdict_says(tab, "zeros")
  expect verdict_says(tab, "an accelerometer, giving 102000 counts per m/s² at 1 Hz.")
}

test "a field calibration wins over the maker's poles, but only with its damping" {
  set_time_limit(120s)
  tab = open_with(recalibrated)
  expect verdict_says(tab, "−0.00589 ± 0.00589j gave way to −0.006 ± 0.008j")
  expect shown_headline(tab) == all_clear
    and verdict_says(tab, "a seismometer with a period of 100 s")
  expect download(tab)
    .contains("POLES 5\n  -3.769911e-02   5.026548e-02\n  -3.769911e-02  -5.026548e-02\n")

  tab.type(editor, recalibrated.replace("\nDamping: 0.6", ""))
  expect shown_headline(tab) == "Line 6 wasn't understood, and could hold a pole."
  expect verdict_says(tab, "a period of 120 s") and verdict_says(tab, "The damping is lacking")
}

test "a sheet's high poles are joined by the two" {
  set_time_limit(120s)
  tab = open_with(high_poles)
  expect shown_headline(tab) == all_clear and not verdict_says(tab, "gave way")
  expect download(tab)
    .contains("POLES 5\n  -3.701843e-02   3.702961e-02\n  -3.701843e-02  -3.702961e-02\n")
}

test "a geophone's sheet can be the reference" {
  set_time_limit(120s)
  tab = open_both(old_sensor, calibrated_geophone)
  expect shown_headline(tab) == "This response and the reference differ by 18%."
  expect verdict_says(tab, "it differs from the reference by 18%, at 1 Hz.")
  expect verdict_says(
    tab,
    "In the reference: The natural frequency and damping give the poles −0.6 ± 0.8j",
  )
  tab.type(reference_editor, calibrated_geophone.replace("0.6", "0.707"))
  expect shown_headline(tab) == "This response agrees with itself and with the reference."
  expect verdict_says(tab, "The mismatch is 0.03%")
}

test "a bad frequency is refused, and a lacking damping is named, in either box" {
  set_time_limit(120s)
  short = calibrated_geophone.replace("Damping: 0.6\n", "")
  lack = "The damping is lacking, so the natural frequency on line 1 isn't used."
  tab = open_with(short)
  expect tab.texts(role(:alert)) == ["No poles or zeros were found in this text. {lack}"]
  expect tab.count(css(".chart")) == 0
  for bad in ["0 Hz", "6.28 rad/s"] {
    tab.type(editor, calibrated_geophone.replace("1 Hz", bad))
    expect tab.has_text(role(:alert), "Line 1: ") and tab.count(css(".chart")) == 0
  }

  tab.type(reference_editor, short)
  expect tab.texts(css(".obstacle"))
    == ["The reference isn't used, since no poles or zeros were found in it. {lack}"]
}

test "extreme frequencies and dampings are shown without a false all-clear" {
  set_time_limit(300s)
  tab = open_with(calibrated_geophone)
  for (natural, damping) in [
    ("period: 1e-6", "0"),
    ("period: 1e-6", "0.6"),
    ("frequency: 1e6", "1e308"),
    ("frequency: 1", "-1e308"),
  ] {
    tab.type(editor, "Natural {natural}\nDamping: {damping}\n{geophone_gains}")
    for topic in ["Poles and zeros", "Convert", "Diagnosis"] { tab.click(topic) }
    expect tab.count(css(".chart")) == 1 and tab.count(css(".tone-good")) == 0
  }

  // So low a frequency leaves a flat curve, which is cleared just as it is with those poles listed.
  listed = "Zeros (Hz): 0, 0\nPoles (Hz): -6e-321 ± 8e-321j\n{geophone_gains}"
  for text in [listed, calibrated_geophone.replace("1 Hz", "1e-6 Hz")] {
    tab.type(editor, text)
    expect shown_headline(tab) == all_clear
  }

  for natural in ["period: 1e-320", "frequency: 1e-320", "frequency: 1e308"] {
    tab.type(editor, "Natural {natural}\nDamping: 0.6\n{geophone_gains}")
    expect tab.has_text(role(:alert), "Line 1: The natural ") and tab.count(css(".chart")) == 0
  }
}

test "a fast geophone's motion isn't checked, and it can be the reference" {
  set_time_limit(120s)
  fast = calibrated_geophone.replace("1 Hz", "28 Hz")
  tab = open_with(fast)
  expect shown_headline(tab) == "The numbers agree, but the kind of motion couldn't be checked."
  expect tab.count(css(".suggestion")) == 0 and not tab.screen().contains("accelerometer")
  tab.type(reference_editor, fast)
  expect tab.has_text(css(".comparison"), "its amplitudes agree with the reference's")
}
