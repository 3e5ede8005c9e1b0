// What a download says of the reference.
import test_tabs
import ./testing/browsing {
  download, editor, open_both, open_with, reference_editor, try_best_guess,
}
import ./testing/outcomes { contents_of }
import ./testing/samples { digitizer_twice, old_sensor, sheet_in_volts, station_sac, station_sheet }

with test_tabs

test "a download says how the response in it compares, corrected or not" {
  set_time_limit(300s)
  tab = open_both(digitizer_twice, station_sheet)
  untouched = download(tab)
  expect untouched.ends_with("CONSTANT 1.371840e+23\n")
  expect untouched.contains(
    "* Compared from 0.01 to 10 Hz, it differs from the reference by ×400000, across the band.\n"
  )

  try_best_guess(tab)
  corrected = download(tab)
  expect corrected.contains("* SENSITIVITY : 6.000000e+08 (M/S)\n")
    and corrected.ends_with("CONSTANT 3.429600e+17\n")
  expect corrected.contains(
    "agree with the reference's. The mismatch is 0.016%, across the band.\n"
  )
  expect not corrected.contains("differs")
  tab.type(reference_editor, "{station_sheet}\n")
  expect download(tab) == untouched

  tab.type(editor, corrected)
  expect tab.is_visible("This response agrees with itself and with the reference.")
}

test "whatever the reference is, it only adds comments, and they're read back as comments" {
  set_time_limit(300s)
  tab = open_with(station_sac)
  alone = download(tab).cut_text("corrected.\n").1 else panic("It should say that it's as pasted.")
  for (reference, remark) in [
    (station_sheet.replace("1500", "-1500"), "* The polarity is reversed from the reference's"),
    (old_sensor, "it differs from the reference by ×72500, at 0.01 Hz."),
    (sheet_in_volts, "* Only the shapes were compared, from 0.01 to 10 Hz, and they agree."),
    (
      station_sheet.replace("2304000", "230400"),
      "* The reference isn't used, since it's off by ×10 itself.",
    ),
    ("Poles: -1\nInput: A0 : 7", "* The reference isn't used, since it was refused at line 2."),
  ] {
    tab.type(reference_editor, reference)
    written = download(tab)
    expect written.contains(remark) and written.ends_with(alone)
    expect contents_of(written).channels.map(it => it.factor) == [5.716e8]
  }
}
