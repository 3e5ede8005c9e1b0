import test_tabs { BrowserTab, css, open_tab }
import ./page_helpers { download, editor, geophone, open_with }

with test_tabs

const all_clear = "This response agrees with itself."

// A 30 s sensor's numbers in hertz.
const wrong_unit = """
  Zeros (rad/s): 0, 0
  Poles (rad/s): -0.02356 ± 0.02356j, -80, -160, -180
  A0: 2304000 at 1 Hz
  Sensor gain: 2000 V/(m/s)
  """

const period_warning = "189 s is an unusual period. It would be 30 s if the poles are really in Hz. They were read as rad/s."

fn headline(tab: BrowserTab, tone: Str) -> List<Text> { tab.texts(css(".tone-{tone} h2")) }

test "a period that would be usual in the other unit holds back the all-clear" {
  set_time_limit(120s)
  tab = open_with(wrong_unit)
  expect headline(tab, "unsure") == ["The numbers agree, but the poles may be in the wrong unit."]
  expect tab.texts(css(".lead")) == [period_warning]
  expect tab.count(css(".suggestion, .note")) == 0
  text = download(tab)
  expect text.starts_with("* Nothing has been corrected.\n* {period_warning}\n")
  expect text.ends_with("""
    POLES 5
      -2.356000e-02   2.356000e-02
      -2.356000e-02  -2.356000e-02
      -8.000000e+01   0.000000e+00
      -1.600000e+02   0.000000e+00
      -1.800000e+02   0.000000e+00
    CONSTANT 4.608000e+09\n
    """)

  tab.type(editor, wrong_unit.replace("rad/s", "Hz"))
  expect headline(tab, "good") == [all_clear]
}

test "an unusual period marks its channel, and is a note under a worse headline" {
  set_time_limit(120s)
  tab = open_with("{geophone}\n{wrong_unit}")
  expect headline(tab, "unsure") == ["Another channel or epoch in this file needs a look."]
  expect tab.texts(css(".channel-picker option")) == ["1. Unnamed", "2. Unnamed (needs a look)"]
  tab.type(editor, wrong_unit.replace("2304000", "3456000"))
  expect headline(tab, "bad") == ["This response is off by 49%."]
  expect tab.texts(css(".note")) == [period_warning]
}

test "a download doubts the period that's written, and not the one that was pasted" {
  set_time_limit(120s)
  tab = open_tab("/")
  expect not download(tab).contains("unusual period")
  tab.click(css(".suggestion:nth-of-type(2) input"))
  expect download(tab).contains("* 754 s is an unusual period. It would be 120 s if")

  // With an A0 for radians, the poles are what's wrong.
  tab.type(editor, wrong_unit.replace("2304000", "5.715e8"))
  expect download(tab).contains(period_warning)
  page_helpers.try_best_guess(tab)
  expect tab.texts(css(".tried h3")) == ["The poles and zeros lack a factor of 2π."]
  expect not download(tab).contains("unusual period")
}
