import test_tabs { css, open_tab }
import ./examples { Example }
import ./testing/browsing { editor, open_with }
import ./testing/samples { listed_geophone }

with test_tabs

test "the checks show the file's numbers beside the recomputed ones" {
  tab = open_tab("/")
  expect tab.texts(css(".checks .badge")) == ["Off by ×248", "Agrees", "Not checked", "Agrees"]
  expect tab.has_text(
    css(".checks"),
    "The file says 2.304×10⁶. Its poles and zeros need 5.716×10⁸ at 1 Hz.",
  )
  tab.click("Gain twice")
  expect tab.texts(css(".checks .badge")) == ["Agrees", "Off by ×31.9", "Agrees"]
  expect tab.is_visible(
    "The file's sensitivity is 7.29×10¹⁰. Its gains (170, 32, 419430) come to 2.282×10⁹."
  )
  tab.click("Wrong motion")
  expect tab.is_visible(
    "The file is for velocity, but its curve is that of an accelerometer's response to acceleration."
  )
}

test "the lines that the page suggests adding do what it says" {
  set_time_limit(120s)
  bare = "ZEROS 3\nPOLES 2\n-0.04 0.04\n-0.04 -0.04\nCONSTANT 6e8\n"
  tab = open_with(bare)
  expect tab.has_text(css(".checks"), "It implies a sensitivity of 6×10⁸ counts per m/s.")
  expect tab.has_text(css(".note"), "taken to describe displacement")
  added = "Total sensitivity: 6e8 counts/(m/s)\nSensor gain: 1500\nDigitizer gain: 400000 counts/V\nFrequency: 5 Hz"
  tab.type(editor, bare + added)
  expect tab.texts(css(".checks .badge")) == ["Not checked", "Agrees", "Agrees", "Agrees"]
  expect tab.is_visible("The file doesn't give one. Its poles and zeros need 1 at 5 Hz.")
}

test "each bad pole is flagged, with its line" {
  tab = open_with(listed_geophone)
  expect tab.count(css(".flags li")) == 0
  tab.click("Mistyped poles")
  expect tab.texts(css(".flags li")) == [
    "Pole with no conjugate Line 4: −0.148 + 0.148j needs a partner of its own at exactly −0.148 − 0.148j.",
    "Pole with no conjugate Line 5: −0.148 − 0.184j needs a partner of its own at exactly −0.148 + 0.184j.",
    "Unstable pole Line 6: 502.65 has a positive real part, so the output would grow without end. Was a minus sign lost?",
  ]
}

test "the headline has the color of its judgment" {
  (text, tone, headline) = each(
    ("{listed_geophone}", "good", "This response agrees with itself."),
    (
      listed_geophone.replace("-0.6", "0.6"),
      "bad",
      "These poles and zeros can't be a real sensor's.",
    ),
    (listed_geophone.replace("A0: 1", "A0: 3"), "bad", "This response is off by ×3."),
    (
      listed_geophone.replace("A0", "# A0"),
      "unsure",
      "There's too little in this file to check its scaling.",
    ),
  )

  expect open_with(text).texts(css(".tone-{tone} h2")) == [headline]
}

test "a pole on a line of its own is flagged" {
  tab = open_with("{listed_geophone}\nPole: 500")
  expect tab.texts(css(".verdict h2")) == ["These poles and zeros can't be a real sensor's."]
  expect tab.has_text(css(".flags"), "Unstable pole Line 5: 500 has a positive real part")
}

test "a line that could be a pole holds back the all-clear, until it's made a comment" {
  tab = open_with("{listed_geophone}\nKutub: 500")
  expect tab.texts(css(".tone-unsure h2")) == ["Line 5 wasn't understood, and could hold a pole."]
  expect tab.has_text(css(".lead"), "put a # before it")
  tab.click("Clear")
  tab.paste(editor, "{listed_geophone}\n# Kutub: 500")
  expect tab.is_visible("This response agrees with itself.")
}

// A sound channel of 38 lines, with a digital filter whose pole is on line 42.
fn filtered_channel(pole: F64) -> Text {
  sound = Example.gain_twice.contents().replace("7.29E+10", "2.28E+09")
  "{sound}B053F03 Type: D\nB053F04 Stage: 4\nB053F14 Poles: 1\nB053F15-18 0 {pole} 0 0 0\n"
}

test "a digital filter's pole is flagged only outside the unit circle" {
  expect open_with(filtered_channel(0.9999)).is_visible("This response agrees with itself.")
  tab = open_with(filtered_channel(500.0).repeat(14))
  expect tab.texts(css(".tone-bad h2")) == ["Poles or zeros are flagged elsewhere in this file."]
  listed = tab.texts(css(".flags li"))
  expect listed[0].starts_with("Unstable pole Line 42: 500 is outside the unit circle")
  expect listed[12..] == ["And 2 more."]
}

test "a bad pole is flagged in a channel that doesn't record ground motion" {
  barometer = filtered_channel(0.5).replace("M/S", "PA").replace("Type: D", "Type: A")
  tab = open_with(barometer + filtered_channel(0.5))
  expect tab.texts(css(".tone-bad h2")) == ["Poles or zeros are flagged elsewhere in this file."]
  expect tab.has_text(css(".flags li"), "Unstable pole Line 42: 0.5 has a positive real part")
}

test "so are that channel's undamped poles, and its zeros with no conjugate" {
  barometer = filtered_channel(0.0)
    .replace("M/S", "PA")
    .replace("Type: D", "Type: A")
    .replace("1   0.000   0.000", "1  -1.000   2.000")
  tab = open_with(barometer + filtered_channel(0.5))
  expect tab.texts(css(".flags li")) == [
    "Zero with no conjugate Line 17: −1 + 2j needs a partner of its own at exactly −1 − 2j. Its stage isn't plotted.",
    "Undamped pole Line 42: 0 has no real part, so the output would never settle. Its stage isn't plotted.",
  ]
}

test "a total with the wrong sign doesn't agree, on the page or in the download" {
  tab = open_with("{listed_geophone}\nCONSTANT -1200")
  expect tab.texts(css(".tone-bad h2")) == ["The sign of CONSTANT doesn't match the rest."]
  expect tab.texts(css(".checks .badge")) == ["Agrees", "Wrong sign", "Not checked", "Agrees"]
  tab.click("Convert")
  expect tab.has_text(css(".remarks"), "recordings could come out upside down")
}
