import test_tabs { css, role }
import ./testing/browsing { editor, open_with, path_of }
import ./testing/samples { listed_geophone }

with test_tabs

test "the curve passes through the right places on its axes" {
  tab = open_with(listed_geophone)
  expect tab.texts(css("#chart-title")) == ["Sensitivity V per m/s"]
  expect tab.texts(css(".tick.below")) == ["0.01", "0.1", "1", "10", "100"]
  expect tab.texts(css(".amplitude .tick")) == ["10⁻²", "10⁻¹", "10⁰", "10¹", "10²", "10³", "10⁴"]
  expect path_of(tab, ".amplitude path.written").contains("L50.00,16.67 ")
  expect path_of(tab, ".phase path.written").contains("L50.00,25.00 ")

  // For acceleration it's 1000 / 2π, on an axis from 10⁻¹ to 10³.
  tab.click("Acceleration")
  expect tab.texts(css("#chart-title")) == ["Sensitivity V per m/s²"]
  expect path_of(tab, ".amplitude path.written").contains("L50.00,19.95 ")
  expect path_of(tab, ".phase path.written").contains("L50.00,50.00 ")
}

test "text that can't be read gets a reason, and no stale curve" {
  tab = open_with("POLES 1\n-0,5 0")
  expect tab.has_text(role(:alert), "Line 2: A comma between digits")
  expect tab.count(css(".chart")) == 0
  tab.type(editor, "Selamat pagi")
  expect tab.is_visible("No poles or zeros were found in this text.")
  tab.type(editor, "")
  expect tab.count(css(".alert")) == 0 and tab.is_visible("What you can paste")
  tab.click("Nothing wrong")
  expect tab.value(editor).starts_with("Name: A 30 s") and tab.count(css(".chart")) == 1
}

test "the curve can be read at a frequency that's typed or pointed at" {
  tab = open_with(listed_geophone)
  expect tab.texts(css(".key")) == ["As written: 1000, +90°"]
  tab.type("Frequency to read at", "0.01")
  expect tab.texts(css(".key")) == ["As written: 0.12, +179°"]
  tab.type("Frequency to read at", each("", "0", "-1"))
  expect tab.texts(css(".key")) == ["As written"]
  tab.hover(css(".amplitude"))
  expect tab.value("Frequency to read at").to_float()?.is_near(1.0, 0.02) == true
}

test "absurd numbers are shown without a false all-clear" {
  set_time_limit(120s)
  tab = open_with(
    each(
      "{listed_geophone}\nTotal gain: 0",
      "Poles (Hz): -1e308\nA0: 1",
      "Zeros (Hz): 0±1j\nA0: 1",
      "ZEROS 100\nA0: 1",
      "POLES 0",
    )
  )
  for topic in ["Poles and zeros", "Convert", "Diagnosis"] { tab.click(topic) }
  expect tab.count(css(".chart")) == 1 and tab.count(css(".tone-good")) == 0
}

test "random use breaks nothing" {
  set_time_limit(120s)
  open_with(listed_geophone).run_random_steps(60)
}

test "every tab fits a phone" {
  tab = test_tabs.open_tab("/")
  tab.resize(360, 800)
  for topic in ["Poles and zeros", "Convert", "Diagnosis"] {
    tab.click(topic)
    expect not tab.overflows_horizontally(css("html"))
  }
}

test "no column is squeezed, on any screen" {
  set_time_limit(120s)
  tab = test_tabs.open_tab("/")
  for topic in ["Convert", "Diagnosis"] {
    tab.click(topic)
    for width in [360, 390, 600, 1024, 1400] {
      tab.resize(width, 800)
      for side in ["first", "last"] {
        expect tab.bounding_box(css(".results .columns > :{side}-child")).width >= 300.0
      }
    }
  }
}
