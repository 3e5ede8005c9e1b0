// Comparing the station's recordings, and what a slip does to them.
import test_tabs { css, open_tab }
import ../testing/browsing {
  editor, open_both, open_with, path_of, reference_editor, try_best_guess,
}
import ../testing/samples {
  digitizer_twice, listed_geophone, old_sensor, sheet_in_volts, station_sac, station_sheet,
}

with test_tabs

test "a missing zero makes slow waves too small and fast ones too large, by 2πf" {
  tab = open_tab("/")
  tab.click("Missing zero")
  try_best_guess(tab)
  expect tab.texts(css(".trace strong"))
    == ["×3.18 too small", "×6.28 too large", "×31.4 too large"]
  expect tab.texts(css(".magnitude")) == ["Magnitude −0.50", "Magnitude +0.80", "Magnitude +1.50"]

  // The real wave peaks in the middle, where the other is a quarter of a cycle on.
  expect path_of(tab, ".trace:first-of-type .real").contains("L50.00,5.00 ")
  expect path_of(tab, ".trace:first-of-type .seen").contains("L50.00,50.00 ")
  tab.click("Gain twice")
  try_best_guess(tab)
  expect path_of(tab, ".trace:first-of-type .seen").contains("L50.00,48.59 ")
}

test "a comparison finds a slip in a file that agrees with itself" {
  tab = open_with(
    "{listed_geophone}\nAmplifier gain: 32\nInput gain: 32\nTotal sensitivity: 1228800"
  )
  expect tab.is_visible("This response agrees with itself.")
  tab.type("How many times", "30")
  tab.type("Which way", "times too small")
  expect tab.is_visible("This response and your recordings differ by ×30.")

  // A 6.28 Hz sensor would give 32.7 times less at 1 Hz, so one comparison can't rule that out.
  expect tab.texts(css(".suggestion h3"))
    == ["The input gain repeats an earlier stage.", "The poles and zeros lack a factor of 2π."]
  expect tab.texts(css(".suggestion .badge")) == ["Mismatch left: 6.7%", "Mismatch left: 8.9%"]
  expect tab.has_text(css(".checks"), "Your recordings imply 34130.")
}

test "a comparison isn't used while it's half filled, or for the next file" {
  tab = open_with(listed_geophone)
  tab.type("How many times", "30")
  tab.type("Frequency of the comparison", each("", "0"))
  expect tab.is_visible("This isn't used until both numbers are above zero.")
  expect tab.is_visible("This response agrees with itself.")
  tab.click("Nothing wrong")
  expect tab.value("How many times") == ""
}

test "a file that's been mended isn't blamed again for the same comparison" {
  set_time_limit(120s)
  mended = "{listed_geophone}\nAmplifier gain: 32"
  tab = open_with("{mended}\nInput gain: 32")
  tab.type("How many times", "30")
  tab.type("Which way", "times too small")
  try_best_guess(tab)
  expect tab.texts(css(".tried h3")) == ["The input gain repeats an earlier stage."]
  tab.type(editor, mended)
  expect tab.texts(css(".suggestion h3")) == []
  tab.click("Use it anyway")
  expect tab.is_visible("This response and your recordings differ by ×30.")
}

test "a comparison counts only against the response that it was made with" {
  set_time_limit(120s)
  tab = open_with(listed_geophone)
  tab.type("How many times", "30")
  for (before, after, is_same_response) in [
    ("1200", "600", false),
    ("0, 0", "0, 0 # At the origin.", true),
    ("0, 0", "0", false),
    ("0.8j", "0.9j", false),
    ("(Hz)", "(rad/s)", false),
    ("(m/s)", "m", false),
    ("1200", "1.2e3", true),
  ] {
    tab.type(editor, listed_geophone.replace(before, after))
    expect tab.texts(css(".checks h3")).has("Your recordings") == is_same_response
    expect tab.value("How many times") == "30"
  }
}

test "the old sensor's file makes waves too large, if the reference is right" {
  set_time_limit(120s)
  tab = open_both(old_sensor, station_sheet)
  expect tab.has_text(css(".recordings"), "If the reference is right")
  expect tab.texts(css(".trace strong"))
    == ["×3530 too large", "×12.5 too large", "×8.81 too large"]
  expect tab.texts(css(".magnitude")) == ["Magnitude +3.55", "Magnitude +1.10", "Magnitude +0.94"]
  tab.type(reference_editor, sheet_in_volts)
  expect tab.count(css(".trace")) == 0
}

test "the traces give way to an explanation's, and go when the heights agree" {
  set_time_limit(120s)
  tab = open_both(digitizer_twice, station_sheet.replace("1500", "1440"))
  expect tab.texts(css(".trace strong"))[1] == "×417000 too small"
  try_best_guess(tab)
  expect tab.has_text(css(".recordings"), "If the explanation that you're trying is right")
  expect tab.texts(css(".trace strong"))[1] == "×400000 too small"
  tab.type(editor, station_sac)
  expect tab.count(css(".trace")) == 0
}
