// Nothing is corrected until the person switches an explanation on.
import test_tabs { BrowserTab, css }
import ../examples { Example }
import ../sac_writer
import ../testing/browsing {
  download, editor, open_both, open_with, reference_editor, try_best_guess,
}
import ../testing/outcomes { contents_of }
import ../testing/samples { digitizer_twice, listed_geophone, station_sheet }

with test_tabs

// A 118 s sensor, whose only fault is an A0 that's 3% too large.
const slightly_off = """
  Zeros: 0, 0, -90, -160.7, -3108
  Poles: -0.03852 ± 0.03658j, -178, -135 ± 160j, -671 ± 1154j
  A0: 317700 at 1 Hz
  Sensor gain: 1201 V/(m/s)
  """

const as_typed = """
  ZEROS 6
     0.000000e+00   0.000000e+00
     0.000000e+00   0.000000e+00
     0.000000e+00   0.000000e+00
    -9.000000e+01   0.000000e+00
    -1.607000e+02   0.000000e+00
    -3.108000e+03   0.000000e+00
  POLES 7
    -3.852000e-02   3.658000e-02
    -3.852000e-02  -3.658000e-02
    -1.780000e+02   0.000000e+00
    -1.350000e+02   1.600000e+02
    -1.350000e+02  -1.600000e+02
    -6.710000e+02   1.154000e+03
    -6.710000e+02  -1.154000e+03
  CONSTANT 3.815577e+08\n
  """

test "a sheet whose A0 is 3% off is downloaded as typed, until an explanation is switched on" {
  set_time_limit(120s)
  tab = open_with(slightly_off)
  expect tab.texts(css(".verdict h2")) == ["This response is off by 3%."]
  untouched = download(tab)
  expect untouched.ends_with(as_typed)
  expect untouched.starts_with("* Nothing has been corrected.\n* It's still off by 3%.\n")
  expect tab.count(css(".suggestion input")) > 0 and tab.count(css("input:checked")) == 0
  expect tab.has_text(css(".how-to-try"), "switch on its “Try it”, under Diagnosis.")

  try_best_guess(tab)
  expect tab.count(css(".how-to-try")) == 0
  corrected = download(tab)
  expect corrected.starts_with("* Corrected for") and not corrected.ends_with(as_typed)
  tab.type(editor, "{slightly_off}\n")
  expect download(tab) == untouched
}

// It's sound, but is taken for an accelerometer with zeros too many.
const fast_geophone =
  "Zeros (Hz): 0, 0\nPoles (Hz): -19.8 ± 19.8j\nA0: 1 at 300 Hz\nGain: 28 V/(m/s)"

// The chart and the download have the channel's own response, and no switch is on.
fn expect_as_pasted(tab: BrowserTab) {
  whole = contents_of(tab.value(editor))
  index = if whole.channels.size == 1 { 0 } else { tab.value("Channel").to_int() else -1 }
  written = download(tab)
  expect written.starts_with("* Nothing has been corrected.")
  expect written.ends_with(sac_writer.write(whole.channels[index], :displacement, []))
  expect tab.count(css("path.corrected, .trace, input:checked")) == 0
}

fn switch_on(tab: BrowserTab) {
  try_best_guess(tab)
  expect tab.count(css("path.corrected")) == 2 and tab.count(css("input:checked")) == 1
}

test "however a response comes to be showing, it's as pasted until its own switch is pressed" {
  set_time_limit(300s)
  tab = open_with("{slightly_off}\n{slightly_off}")
  for step in ["switch off", "edit", "channel", "reload", "example", "undo", "geophone"] {
    expect_as_pasted(tab)
    switch_on(tab)
    match step {
      "switch off" => tab.click(css(".tried input"))
      "edit" => tab.type(editor, "{slightly_off}\n{slightly_off} # Checked.")
      "channel" => tab.type("Channel", "2. Unnamed (needs a look)")
      "reload" => tab.reload()
      "example" => tab.click("Gain twice")
      "undo" => tab.click("Undo")
      else => tab.type(editor, fast_geophone)
    }
  }

  expect_as_pasted(tab)
}

test "no example is corrected unasked, and nor is a file that's unlike its recordings" {
  set_time_limit(300s)
  tab = test_tabs.open_tab("/")
  for example in Example.all {
    tab.click(example.title)
    expect_as_pasted(tab)
  }

  tab.type(editor, "{listed_geophone}\nAmplifier gain: 32\nInput gain: 32")
  tab.type("How many times", "30")
  tab.type("Which way", "times too small")
  expect tab.count(css(".suggestion .success")) > 0
  expect_as_pasted(tab)
}

test "changing the reference, its channel or the band switches an explanation off" {
  set_time_limit(300s)
  tab = open_both(digitizer_twice, "{station_sheet}\n{station_sheet}")
  for step in ["edit", "channel", "low", "high", "clear"] {
    try_best_guess(tab)
    expect tab.count(css("input:checked")) == 1
    match step {
      "edit" => tab.type(reference_editor, "{station_sheet}\n{station_sheet}\n")
      "channel" => tab.type("Reference's channel", "2. Unnamed")
      "low" => tab.type("Band's lowest frequency", "0.02")
      "high" => tab.type("Band's highest frequency", "5")
      else => {
        tab.click("Clear the reference")
        tab.click("Undo")
      }
    }

    expect tab.count(css(".suggestion")) == 1 and tab.count(css("input:checked")) == 0
  }
}
