// The explanations that are offered, and what each would leave.
import test_tabs { css, open_tab }
import ../testing/browsing { download, editor, open_with, path_of, shown_headline, try_best_guess }
import ../testing/samples {
  broadband_sheet, listed_geophone, mislabeled_accelerometer, repeated_digitizer,
}

with test_tabs

fn switch_of(number: Int) -> Text { css(".suggestion:nth-of-type({number}) input") }

test "each example gets the right explanation, with what it would leave" {
  tab = open_tab("/")
  for (example, fault, title, left) in [
    ("Hertz or radians", "off by ×248", "A0 is scaled for hertz, unlike the poles.", "under 0.01%"),
    ("Missing zero", "tilted, and off by ×6.29", "A zero at the origin is missing.", "0.13%"),
    (
      "Gain twice",
      "off by ×31.9",
      "The stage 2 gain is applied twice, through the sensitivity.",
      "0.16%",
    ),
    (
      "Wrong motion",
      "tilted, and off by ×6.28",
      "The input is really acceleration.",
      "under 0.01%",
    ),
  ] {
    tab.click(example)
    expect tab.texts(css(".verdict h2")) == ["This response is {fault}."]
    expect tab.texts(css(".lead"))
      == ["Best guess: {title} Mending that would leave a mismatch of {left}."]
    expect tab.texts(css(".suggestion h3"))[0] == title
    expect tab.texts(css(".suggestion .badge"))[0] == "Mismatch left: {left}"
    expect tab.count(css(".suggestion .badge")) == tab.count(css(".suggestion"))
  }

  tab.click("Nothing wrong")
  expect tab.is_visible("This response agrees with itself.") and tab.count(css(".suggestion")) == 0
}

test "explanations that tie are told apart by the sensor that each implies" {
  tab = open_tab("/")
  try_best_guess(tab)
  expect tab.has_text(
    css(".tried"),
    "A0 differs by (2π)³ between hertz and radians. Multiply it by 248.1.",
  )
  expect tab.texts(css(".suggestion .muted")) == [
    "It would then be a seismometer with a period of 120 s, giving 6×10⁸ counts per m/s at 1 Hz.",
    "It would then be a seismometer with a period of 754 s, giving 5.97×10⁸ counts per m/s at 1 Hz.",
  ]
}

test "following an explanation's instructions mends the file" {
  tab = open_tab("/")
  try_best_guess(tab)
  expect tab.has_text(css(".tried"), "Make A0 5.71572×10⁸, and CONSTANT 3.42943×10¹⁷.")
  mended =
    tab.value(editor).replace("2.304260e+06", "5.71572e8").replace("1.382556e+15", "3.42943e17")
  tab.click("Clear")
  tab.paste(editor, mended)
  expect tab.is_visible("This response agrees with itself.")
}

test "one explanation is tried at a time, and its curve is drawn" {
  tab = open_with("{listed_geophone}\nAmplifier gain: 10 V/V\nTotal sensitivity: 120000 V/(m/s)")
  tab.click(switch_of(1))

  // At 1 Hz, these are 10⁵ and 10⁴ on an axis from 10⁻¹ to 10⁶.
  expect path_of(tab, ".amplitude path.written").contains("L50.00,14.29 ")
  expect path_of(tab, ".amplitude path.corrected").contains("L50.00,28.57 ")
  tab.click(switch_of(1))
  expect tab.count(css("path.corrected")) == 0
  tab.click("Hertz or radians")
  tab.click(switch_of(1))
  expect tab.is_checked(switch_of(1))
  tab.click(switch_of(2))
  expect tab.is_checked(switch_of(2)) and not tab.is_checked(switch_of(1))
  tab.type(editor, listed_geophone)
  expect tab.count(css("path.corrected")) == 0
}

test "partial and rejected explanations show what they leave too" {
  tab = open_with("{listed_geophone}\nAmplifier gain: 10\nTotal sensitivity: 180000")
  expect tab.texts(css(".suggestion .badge")) == ["Mismatch left: 50%"]
  expect not tab.is_checked(switch_of(1))
  tab.click(css("summary"))
  expect tab.texts(css(".rejected li"))
    .has("The sensor gain is applied twice, through the sensitivity. Leaves ×80")
}

test "a gain that's applied twice is divided out, and one that's missing is multiplied in" {
  (total, advice) = each((120000, "Divide"), (1200, "Multiply"))
  tab = open_with("{listed_geophone}\nAmplifier gain: 10\nTotal sensitivity: {total}")
  expect tab.is_visible("{advice} the sensitivity by 10. Make the sensitivity 12000.")
}

test "a slip that would only hide a tilt isn't the best guess, and says what it leaves" {
  tab = open_with("""
    * SENSITIVITY : 1.07e5 (M/S)
    * A0 : 9.866e7
    ZEROS 1
    POLES 3
    -222.1 222.1
    -222.1 -222.1
    -1000 0
    CONSTANT 1.05566e13
    """)
  expect tab.texts(css(".verdict h2")) == ["This response is tilted, and off by ×6.28."]
  expect tab.texts(css(".suggestion h3")) == [
    "The file was made from the wrong label, and its sensitivity is really per m/s².",
    "A zero at the origin is missing.",
  ]

  tab.click(css("summary"))
  expect tab.texts(css(".rejected li"))
    .has("The poles and zeros have a factor of 2π too many. Leaves ×6.28")
}

test "an accelerometer that was entered as a velocity sensor is offered that slip" {
  set_time_limit(120s)
  tab = open_with(mislabeled_accelerometer)
  expect tab.texts(css(".suggestion h3")) == [
    "The file was made from the wrong label, and its sensitivity is really per m/s².",
    "A zero at the origin is missing.",
  ]

  expect tab.texts(css(".suggestion .badge"))[0] == "Mismatch left: under 0.01%"
  expect tab.is_visible(
    "Change the sensitivity's unit from m/s to m/s², and add 1 zero at the origin. Keep the other numbers."
  )

  try_best_guess(tab)
  tab.click("Convert")
  tab.click("Download")
  text = tab.downloads()[0].text()
  for line in [
    "* A0          : 9.866000e+07",
    "* SENSITIVITY : 1.070000e+05 (M/S**2)",
    "ZEROS 2",
    "CONSTANT 1.055660e+13",
  ] {
    expect text.lines().has(line)
  }

  tab.type(editor, text)
  expect tab.is_visible("This response agrees with itself.")
}

test "trying the best guess for a repeated stage gives the right download" {
  set_time_limit(120s)
  tab = open_with(repeated_digitizer)
  expect tab.has_text(css(".lead"), "Best guess: The stage 4 gain repeats an earlier stage.")
  try_best_guess(tab)
  expect download(tab).ends_with("CONSTANT 2.281824e+09\n")
}

// This is the README's example.
test "a pair of slips is the best guess, and trying it gives the right download" {
  set_time_limit(120s)
  pair =
    "A zero at the origin is missing. The digitizer gain is applied twice, through the sensitivity."
  tab = open_with("{broadband_sheet.replace("0, 0", "0")}\nTotal sensitivity: 2.4e14 counts/(m/s)")
  expect shown_headline(tab) == "This response is tilted, and off by ×400000."
  expect tab.texts(css(".lead"))
    == ["Best guess: {pair} Mending that would leave a mismatch of 0.011%."]
  expect tab.texts(css(".suggestion h3"))[1].starts_with("The input is really acceleration.")
  try_best_guess(tab)
  expect download(tab).ends_with("CONSTANT 3.429046e+17\n")
}
