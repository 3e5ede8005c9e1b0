// The list of what was checked.
import test_tabs { css, open_tab }
import ../testing/browsing { editor, open_with, shown_headline }
import ../testing/outcomes { all_clear }
import ../testing/samples { per_g }

with test_tabs

test "the checks show the file's numbers beside the recomputed ones" {
  tab = open_tab("/")
  expect tab.texts(css(".checks .badge")) == ["Off by ×248", "Agrees", "Not checked", "Agrees"]
  expect tab.has_text(
    css(".checks"),
    "The file says 2.304×10⁶. Its poles and zeros need 5.716×10⁸ at 1 Hz.",
  )
  tab.click("Gain twice")
  expect tab.texts(css(".checks .badge")) == ["Agrees", "Off by ×31.9", "Agrees"]
  expect tab.is_visible(
    "The file's sensitivity is 7.29×10¹⁰. Its gains (170, 32, 419430) come to 2.282×10⁹."
  )
  tab.click("Wrong motion")
  expect tab.is_visible(
    "The file is for velocity, but its curve is that of an accelerometer's response to acceleration."
  )
}

test "the lines that the page suggests adding do what it says" {
  set_time_limit(120s)
  bare = "ZEROS 3\nPOLES 2\n-0.04 0.04\n-0.04 -0.04\nCONSTANT 6e8\n"
  tab = open_with(bare)
  expect tab.has_text(css(".checks"), "It implies a sensitivity of 6×10⁸ counts per m/s.")
  expect tab.has_text(css(".note"), "taken to describe displacement")
  added = "Total sensitivity: 6e8 counts/(m/s)\nSensor gain: 1500\nDigitizer gain: 400000 counts/V\nFrequency: 5 Hz"
  tab.type(editor, bare + added)
  expect tab.texts(css(".checks .badge")) == ["Not checked", "Agrees", "Agrees", "Agrees"]
  expect tab.is_visible("The file doesn't give one. Its poles and zeros need 1 at 5 Hz.")
}

test "a sheet per g is quoted and mended per g" {
  set_time_limit(120s)
  tab = open_with(per_g)
  expect tab.is_visible("The file's sensitivity is 4×10¹¹. Its gains (2.5, 400000) come to 1×10⁶.")
  expect tab.is_visible("Divide the sensitivity by 400000. Make the sensitivity 1×10⁶.")
  tab.type(editor, per_g.replace("4e11", "1e6"))
  expect shown_headline(tab) == all_clear
}
