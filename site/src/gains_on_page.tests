// What the page shows and downloads of gains that could be misread.
import test_tabs { css, role }
import ./testing/browsing {
  download, editor, open_with, reference_editor, shown_headline, try_best_guess,
}
import ./testing/outcomes { all_clear }
import ./testing/samples {
  broadband_sheet, calibrated_geophone, per_g, repeated_digitizer, resp_cut_at,
}

with test_tabs

test "a second sensor's gain is refused, and a remark is named" {
  set_time_limit(120s)
  tab = open_with("{broadband_sheet}\nSystem sensitivity: 6e8 counts/(m/s)")
  expect tab.has_text(role(:alert), "Line 6: Lines 4 and 6 both give a gain per ground motion")
  tab.type(editor, "{broadband_sheet}\nCross-axis sensitivity: -40 dB")
  expect shown_headline(tab) == "Line 6 wasn't understood, and could hold a pole."
  expect tab.has_text(css(".portrait"), "giving 6×10⁸ counts per m/s")
}

test "trying the best guess for a repeated stage gives the right download" {
  set_time_limit(120s)
  tab = open_with(repeated_digitizer)
  expect tab.has_text(css(".lead"), "Best guess: The stage 4 gain repeats an earlier stage.")
  try_best_guess(tab)
  expect download(tab).ends_with("CONSTANT 2.281824e+09\n")
}

test "a stage with no gain is named, and there's no figure in counts" {
  set_time_limit(300s)
  note = "Stage 3 has no gain, though it changes the unit, so the gains aren't multiplied out."
  tab = open_with(resp_cut_at(32))
  expect tab.texts(css(".tone-unsure h2")) == ["Stage 3 has no gain."] and tab.is_visible(note)
  expect not tab.screen().contains("counts per")
  expect download(tab).contains("* {note}\n")
  tab.type(editor, resp_cut_at(34))
  expect shown_headline(tab) == all_clear
  tab.type(reference_editor, resp_cut_at(32))
  expect tab.texts(css(".obstacle")) == ["The reference isn't used, since its stage 3 has no gain."]
}

test "a sheet per g is quoted and mended per g" {
  set_time_limit(120s)
  tab = open_with(per_g)
  expect tab.is_visible("The file's sensitivity is 4×10¹¹. Its gains (2.5, 400000) come to 1×10⁶.")
  expect tab.is_visible("Divide the sensitivity by 400000. Make the sensitivity 1×10⁶.")
  tab.type(editor, per_g.replace("4e11", "1e6"))
  expect shown_headline(tab) == all_clear
}

test "a fast geophone's motion isn't checked, and it can be the reference" {
  set_time_limit(120s)
  fast = calibrated_geophone.replace("1 Hz", "28 Hz")
  tab = open_with(fast)
  expect shown_headline(tab) == "The numbers agree, but the kind of motion couldn't be checked."
  expect tab.count(css(".suggestion")) == 0 and not tab.screen().contains("accelerometer")
  tab.type(reference_editor, fast)
  expect tab.has_text(css(".comparison"), "its amplitudes agree with the reference's")
}
