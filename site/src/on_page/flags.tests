// The lists of poles and zeros that no real sensor could have.
import test_tabs { css }
import ../examples { Example }
import ../testing/browsing { editor, open_both, open_with, reference_editor }
import ../testing/samples {
  barometer_sac, broadband_sac, broadband_sheet, listed_geophone, station_sac,
}

with test_tabs

test "each bad pole is flagged, with its line" {
  tab = open_with(listed_geophone)
  expect tab.count(css(".flags li")) == 0
  tab.click("Mistyped poles")
  expect tab.texts(css(".flags li")) == [
    "Pole with no conjugate Line 4: −0.148 + 0.148j needs a partner of its own at exactly −0.148 − 0.148j.",
    "Pole with no conjugate Line 5: −0.148 − 0.184j needs a partner of its own at exactly −0.148 + 0.184j.",
    "Unstable pole Line 6: 502.65 has a positive real part, so the output would grow without end. Was a minus sign lost?",
  ]
}

test "a pole on a line of its own is flagged" {
  tab = open_with("{listed_geophone}\nPole: 500")
  expect tab.texts(css(".verdict h2")) == ["These poles and zeros can't be a real sensor's."]
  expect tab.has_text(css(".flags"), "Unstable pole Line 5: 500 has a positive real part")
}

// A sound channel of 38 lines, with a digital filter whose pole is on line 42.
fn filtered_channel(pole: F64) -> Text {
  sound = Example.gain_twice.contents().replace("7.29E+10", "2.28E+09")
  "{sound}B053F03 Type: D\nB053F04 Stage: 4\nB053F14 Poles: 1\nB053F15-18 0 {pole} 0 0 0\n"
}

test "a digital filter's pole is flagged only outside the unit circle" {
  expect open_with(filtered_channel(0.9999)).is_visible("This response agrees with itself.")
  tab = open_with(filtered_channel(500.0).repeat(14))
  expect tab.texts(css(".tone-bad h2")) == ["Poles or zeros are flagged elsewhere in this file."]
  listed = tab.texts(css(".flags li"))
  expect listed[0].starts_with("Unstable pole Line 42: 500 is outside the unit circle")
  expect listed[12..] == ["And 2 more."]
}

test "a bad pole is flagged in a channel that doesn't record ground motion" {
  barometer = filtered_channel(0.5).replace("M/S", "PA").replace("Type: D", "Type: A")
  tab = open_with(barometer + filtered_channel(0.5))
  expect tab.texts(css(".tone-bad h2")) == ["Poles or zeros are flagged elsewhere in this file."]
  expect tab.has_text(css(".flags li"), "Unstable pole Line 42: 0.5 has a positive real part")
}

test "so are that channel's undamped poles, and its zeros with no conjugate" {
  barometer = filtered_channel(0.0)
    .replace("M/S", "PA")
    .replace("Type: D", "Type: A")
    .replace("1   0.000   0.000", "1  -1.000   2.000")
  tab = open_with(barometer + filtered_channel(0.5))
  expect tab.texts(css(".flags li")) == [
    "Zero with no conjugate Line 17: −1 + 2j needs a partner of its own at exactly −1 − 2j. Its stage isn't plotted.",
    "Undamped pole Line 42: 0 has no real part, so the output would never settle. Its stage isn't plotted.",
  ]
}

test "a barometer's unstable pole is flagged, with its line" {
  set_time_limit(120s)
  tab = open_with("{broadband_sac}\n{barometer_sac.replace("-0.0628", "0.0628")}")
  expect tab.texts(css(".tone-bad h2")) == ["Poles or zeros are flagged elsewhere in this file."]
  expect tab.has_text(css(".flags li"), "Unstable pole Line 18: 0.0628 has a positive real part")
}

test "every flag in the reference's other channels can be seen, set aside or not" {
  set_time_limit(300s)
  tab = open_both(
    station_sac,
    "{station_sac}\n{"POLES 1\n5 0\n".repeat(13)}* INPUT UNIT : PA\nPOLES 1\n-1 2\nCONSTANT 1",
  )
  expect tab.texts(css(".tone-unsure h2"))
    == ["The curves agree, but poles or zeros are flagged in the reference."]
  tab.click("Show 2 more in the reference")
  found = tab.texts(css(".flags li"))
  expect found.size == 14 and found[0].starts_with("Unstable pole Line 13 of the reference: 5 ")
  expect found[13].starts_with("Pole with no conjugate Line 40 of the reference: −1 + 2j ")
}

test "the file's own flags are all listed, and of the others only the first 12" {
  set_time_limit(300s)
  poles = "Poles: 1, 2, 3, 4, 5, 6, 7, 8, 9, 10, 11, 12, 13"
  tab = open_with(poles)
  expect tab.count(css(".flags .badge")) == 13 and tab.count(css(".flags li")) == 13
  tab.type(editor, "{broadband_sheet}\n* INPUT UNIT : PA\n{poles}")
  expect tab.count(css(".flags .badge")) == 12
  expect tab.texts(css(".flags li"))[12..] == ["And 1 more."]
  tab.type(editor, broadband_sheet)
  tab.type(reference_editor, poles)
  expect tab.count(css(".flags .badge")) == 12
  tab.click("Show 1 more in the reference")
  expect tab.count(css(".flags .badge")) == 13 and tab.count(css(".flags li")) == 13
}
