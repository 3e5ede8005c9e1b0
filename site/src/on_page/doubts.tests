// An unusual period, and an A0 that rests on a guessed frequency.
import test_tabs { css, open_tab }
import ../testing/browsing { download, editor, headlines_in, open_with, try_best_guess }
import ../testing/outcomes { all_clear }
import ../testing/samples { broadband_sac, listed_geophone }

with test_tabs

// A 30 s sensor's numbers in hertz.
const wrong_unit = """
  Zeros (rad/s): 0, 0
  Poles (rad/s): -0.02356 ± 0.02356j, -80, -160, -180
  A0: 2304000 at 1 Hz
  Sensor gain: 2000 V/(m/s)
  """

const period_warning = "189 s is an unusual period. It would be 30 s if the poles are really in Hz. They were read as rad/s."

test "a period that would be usual in the other unit holds back the all-clear" {
  set_time_limit(120s)
  tab = open_with(wrong_unit)
  expect headlines_in(tab, "unsure")
    == ["The numbers agree, but the poles may be in the wrong unit."]
  expect tab.texts(css(".lead")) == [period_warning]
  expect tab.count(css(".suggestion, .note")) == 0
  text = download(tab)
  expect text.starts_with("* Nothing has been corrected.\n* {period_warning}\n")
  expect text.ends_with("""
    POLES 5
      -2.356000e-02   2.356000e-02
      -2.356000e-02  -2.356000e-02
      -8.000000e+01   0.000000e+00
      -1.600000e+02   0.000000e+00
      -1.800000e+02   0.000000e+00
    CONSTANT 4.608000e+09\n
    """)

  tab.type(editor, wrong_unit.replace("rad/s", "Hz"))
  expect headlines_in(tab, "good") == [all_clear]
}

test "an unusual period marks its channel, and is a note under a worse headline" {
  set_time_limit(120s)
  tab = open_with("{listed_geophone}\n{wrong_unit}")
  expect headlines_in(tab, "unsure") == ["Another channel or epoch in this file needs a look."]
  expect tab.texts(css(".channel-picker option")) == ["1. Unnamed", "2. Unnamed (needs a look)"]
  tab.type(editor, wrong_unit.replace("2304000", "3456000"))
  expect headlines_in(tab, "bad") == ["This response is off by 49%."]
  expect tab.texts(css(".note")) == [period_warning]
}

test "a download doubts the period that's written, and not the one that was pasted" {
  set_time_limit(120s)
  tab = open_tab("/")
  expect not download(tab).contains("unusual period")
  tab.click(css(".suggestion:nth-of-type(2) input"))
  expect download(tab).contains("* 754 s is an unusual period. It would be 120 s if")

  // With an A0 for radians, the poles are what's wrong.
  tab.type(editor, wrong_unit.replace("2304000", "5.715e8"))
  expect download(tab).contains(period_warning)
  try_best_guess(tab)
  expect tab.texts(css(".tried h3")) == ["The poles and zeros lack a factor of 2π."]
  expect not download(tab).contains("unusual period")
}

fn sac_with(factor: Str, constant: Str) -> Text {
  broadband_sac.replace("5.716e8", factor).replace("2.2864e17", constant)
}

const guess_headline = "The numbers agree, but only at a guessed frequency."
const guess_warning = "A0 is right only if it was set at 0.05 Hz, and is off by 9.3% at 1 Hz."

const guess_advice =
  "To settle it, look up where it was set, and add a line such as “Frequency: 0.05 Hz” below A0."

test "a SAC file whose A0 is right at 1 Hz is cleared with no doubt" {
  tab = open_with(broadband_sac)
  expect headlines_in(tab, "good") == [all_clear] and tab.count(css(".lead, .note")) == 0
  expect download(tab).starts_with("* Nothing has been corrected.\n* NAME ")
}

test "an A0 that's right only at a guess isn't cleared, until the file names the frequency" {
  set_time_limit(300s)
  text = sac_with("6.25e8", "2.5e17")
  tab = open_with(text)
  expect headlines_in(tab, "unsure") == [guess_headline]
  expect tab.texts(css(".lead")) == ["{guess_warning} {guess_advice}"]
  expect tab.count(css(".suggestion")) == 0
  written = download(tab)
  expect written.contains("* {guess_warning}\n") and written.ends_with("CONSTANT 2.500000e+17\n")
  tab.type(editor, "Frequency: 0.05 Hz\n{text}")
  expect headlines_in(tab, "good") == [all_clear]
  tab.type(editor, "Frequency: 1 Hz\n{text}")
  expect headlines_in(tab, "bad") == ["This response is off by 9.3%."]

  // Passing through the page doesn't turn the guess into a fact.
  tab.type(editor, written)
  expect headlines_in(tab, "unsure") == [guess_headline]
}

test "a guess doesn't mark its channel, and comes before another channel's fault" {
  set_time_limit(120s)
  guessed = sac_with("6.25e8", "2.5e17")
  tab = open_with("{broadband_sac}\n{guessed}")
  expect headlines_in(tab, "good") == [all_clear]
  expect tab.texts(css(".channel-picker option")) == ["1. Unnamed", "2. Unnamed"]
  tab.type(editor, "{guessed}\n{wrong_unit}")
  expect headlines_in(tab, "unsure") == [guess_headline]
}

test "a guess is a note under the period's headline, or a worse one" {
  set_time_limit(120s)

  // At 5 Hz, the three high poles bring the curve down by 1.074 × 1.019 × 1.015.
  tab = open_with(wrong_unit.replace("2304000 at 1 Hz", "2560000"))
  expect headlines_in(tab, "unsure")
    == ["The numbers agree, but the poles may be in the wrong unit."]
  expect tab.texts(css(".lead")) == [period_warning]
  expect tab.has_text(css(".note"), "A0 is right only if it was set at 5 Hz")
  tab.type(editor, sac_with("6.25e8", "7.5e17"))
  expect headlines_in(tab, "bad") == ["This response is off by ×3."]
  expect tab.texts(css(".note")) == ["{guess_warning} {guess_advice}"]
}

test "an explanation that rests on a guess says so, wherever it says what it leaves" {
  set_time_limit(120s)
  guess = "This is at a guessed 0.2 Hz. At 1 Hz, A0's mismatch would be ×5."
  tab = open_with(sac_with("7.18e8", "2.872e17"))
  expect headlines_in(tab, "bad") == ["This response is off by 26%."]
  expect tab.count(css("input:checked")) == 0
  expect tab.texts(css(".lead")) == [
    "Best guess: The input is really acceleration. Mending that would leave a mismatch of 0.064%. {guess}",
  ]

  expect tab.texts(css(".suggestion:first-of-type .badge")) == ["Mismatch left: 0.064%"]
  expect tab.texts(css(".suggestion:first-of-type .guess")) == [guess]
  expect not download(tab).contains("right only if")
  try_best_guess(tab)
  expect download(tab).contains(
    "* The mismatch left is 0.064%.\n* A0 is right only if it was set at 0.2 Hz, and is off by ×5 at 1 Hz.\n"
  )
}

test "so does one that was tried and isn't suggested" {
  tab = open_with(sac_with("6.25e8", "7.5e17"))
  tab.click(css("summary"))
  expect tab.texts(css(".rejected li")).has(
    "The sensitivity is missing from CONSTANT. Leaves ×1.2×10⁹ This is at a guessed 0.05 Hz. At 1 Hz, A0's mismatch would be 9.3%."
  )
}
