// The SAC file that the page writes, and its remarks.
import test_tabs { css, open_tab }
import ../testing/browsing {
  download, editor, open_both, open_with, reference_editor, try_best_guess,
}
import ../testing/outcomes { contents_of }
import ../testing/samples {
  digitizer_twice, listed_geophone, old_sensor, sheet_in_volts, station_sac, station_sheet,
}

with test_tabs

test "a velocity response is downloaded with exactly one more zero for displacement" {
  tab = open_with(listed_geophone)
  tab.click("Convert")
  expect tab.has_text(css(".conversion"), "velocity to displacement adds 1 zero at the origin.")
  tab.click("Download")
  expect tab.downloads()[0].text().ends_with("""
    ZEROS 3
       0.000000e+00   0.000000e+00
       0.000000e+00   0.000000e+00
       0.000000e+00   0.000000e+00
    POLES 2
      -3.769911e+00   5.026548e+00
      -3.769911e+00  -5.026548e+00
    CONSTANT 1.200000e+03\n
    """)

  tab.type("Ground motion", "Velocity")
  tab.click("Download")
  expect tab.downloads()[1].name == "velocity.sacpz"
    and tab.downloads()[1].text().contains("ZEROS 2")
}

test "a corrected file says what it leaves, and passes when it's pasted back" {
  set_time_limit(120s)
  tab = open_tab("/")
  for i, example in ["Hertz or radians", "Missing zero", "Gain twice", "Wrong motion"] {
    tab.click(example)
    tab.click("Diagnosis")
    try_best_guess(tab)
    tab.click("Convert")
    tab.click("Download")
    text = tab.downloads()[i].text()
    expect text.contains("* The mismatch left is ")
    tab.click("Clear")
    tab.paste(editor, text)
    expect tab.is_visible("This response agrees with itself.")
  }
}

test "a file that's converted without mending says so" {
  tab = open_tab("/")
  tab.click("Convert")
  expect tab.texts(css(".remarks")) == ["Nothing has been corrected. It's still off by ×248."]
  tab.click("Download")
  expect tab.downloads()[0].text().ends_with("CONSTANT 1.382556e+15\n")
  tab.click("Mistyped poles")
  expect tab.has_text(css(".remarks"), "flagged") and tab.count(css(".flags li")) == 3
}

test "the download is what the page showed, with its warnings" {
  tab = open_with("{listed_geophone}\nPole: 500\nKutub: 600")
  tab.click("Convert")
  tab.click("Download")
  lines = tab.downloads()[0].text().lines().map(line => "{line.trim()}")
  expect lines.has("* Some poles or zeros are flagged, and need mending by hand.")
  expect lines.has("* Some of the original wasn't understood, so a pole could be missing.")
  expect lines.has("3.141593e+03   0.000000e+00")
  for line in lines { expect tab.has_text(css(".converter"), line) }
}

test "a sheet with no gain isn't downloaded as if it gave one count for each m/s" {
  tab = open_with(listed_geophone.replace("Sensor gain", "#"))
  tab.click("Convert")
  tab.click("Download")
  expect tab.downloads()[0].text().contains("* No sensitivity is known, so CONSTANT is only A0.")
}

test "a conversion says when it adds a pole, for want of a zero to take away" {
  (zeros, change) = each(
    ("", "adds 2 poles"),
    ("0", "takes away 1 zero and adds 1 pole"),
    ("0, 0", "takes away 2 zeros"),
    ("0, 0, 0", "takes away 2 zeros"),
  )

  tab = open_with("Input: m\nZeros: {zeros}\nPoles: -1")
  tab.click("Convert")
  tab.type("Ground motion", "Acceleration")
  expect tab.has_text(css(".conversion"), "to acceleration {change} at the origin.")
}

test "a download says how the response in it compares, corrected or not" {
  set_time_limit(300s)
  tab = open_both(digitizer_twice, station_sheet)
  untouched = download(tab)
  expect untouched.ends_with("CONSTANT 1.371840e+23\n")
  expect untouched.contains(
    "* Compared from 0.01 to 10 Hz, it differs from the reference by ×400000, across the band.\n"
  )

  try_best_guess(tab)
  corrected = download(tab)
  expect corrected.contains("* SENSITIVITY : 6.000000e+08 (M/S)\n")
    and corrected.ends_with("CONSTANT 3.429600e+17\n")
  expect corrected.contains(
    "agree with the reference's. The mismatch is 0.016%, across the band.\n"
  )
  expect not corrected.contains("differs")
  tab.type(reference_editor, "{station_sheet}\n")
  expect download(tab) == untouched

  tab.type(editor, corrected)
  expect tab.is_visible("This response agrees with itself and with the reference.")
}

test "whatever the reference is, it only adds comments, and they're read back as comments" {
  set_time_limit(300s)
  tab = open_with(station_sac)
  alone = download(tab).cut_text("corrected.\n").1 else panic("It should say that it's as pasted.")
  for (reference, remark) in [
    (station_sheet.replace("1500", "-1500"), "* The polarity is reversed from the reference's"),
    (old_sensor, "it differs from the reference by ×72500, at 0.01 Hz."),
    (sheet_in_volts, "* Only the shapes were compared, from 0.01 to 10 Hz, and they agree."),
    (
      station_sheet.replace("2304000", "230400"),
      "* The reference isn't used, since it's off by ×10 itself.",
    ),
    ("Poles: -1\nInput: A0 : 7", "* The reference isn't used, since it was refused at line 2."),
  ] {
    tab.type(reference_editor, reference)
    written = download(tab)
    expect written.contains(remark) and written.ends_with(alone)
    expect contents_of(written).channels.map(it => it.factor) == [5.716e8]
  }
}
