// A SAC file gets its zeros at the origin from the sensitivity's label, even if that's wrong.
import test_tabs { css }
import ./page_helpers { editor, open_with, try_best_guess }

// An accelerometer that was entered as a velocity sensor.
const mislabeled = """
  * INPUT UNIT : M
  * SENSITIVITY : 1.07e5 (M/S)
  * A0 : 9.866e7
  ZEROS 1
  POLES 3
  -222.1 222.1
  -222.1 -222.1
  -1000 0
  CONSTANT 1.05566e13
  """

test "an accelerometer that was entered as a velocity sensor is offered that slip" with test_tabs {
  set_time_limit(120s)
  tab = open_with(mislabeled)
  expect tab.texts(css(".suggestion h3")) == [
    "The file was made from the wrong label, and its sensitivity is really per m/s².",
    "A zero at the origin is missing.",
  ]

  expect tab.texts(css(".suggestion .badge"))[0] == "Mismatch left: under 0.01%"
  expect tab.is_visible(
    "Change the sensitivity's unit from m/s to m/s², and add 1 zero at the origin. Keep the other numbers."
  )

  try_best_guess(tab)
  tab.click("Convert")
  tab.click("Download")
  text = tab.downloads()[0].text()
  for line in [
    "* A0          : 9.866000e+07",
    "* SENSITIVITY : 1.070000e+05 (M/S**2)",
    "ZEROS 2",
    "CONSTANT 1.055660e+13",
  ] {
    expect text.lines().has(line)
  }

  tab.type(editor, text)
  expect tab.is_visible("This response agrees with itself.")
}
