// The page as a whole. The tests of its parts are in on_page/.
import test_tabs { css }
import ./testing/browsing { open_both, open_with, try_best_guess }
import ./testing/samples {
  digitizer_twice, factor_in_hertz, listed_geophone, sheet_in_volts, station_sheet,
}

with test_tabs

test "absurd numbers are shown without a false all-clear" {
  set_time_limit(120s)
  tab = open_with(
    each(
      "{listed_geophone}\nTotal gain: 0",
      "Poles (Hz): -1e308\nA0: 1",
      "Zeros (Hz): 0±1j\nA0: 1",
      "ZEROS 100\nA0: 1",
      "POLES 0",
    )
  )
  for topic in ["Poles and zeros", "Convert", "Diagnosis"] { tab.click(topic) }
  expect tab.count(css(".chart")) == 1 and tab.count(css(".tone-good")) == 0
}

test "random use breaks nothing" {
  set_time_limit(120s)
  open_with(listed_geophone).run_random_steps(60)
}

test "every tab fits a phone" {
  tab = test_tabs.open_tab("/")
  tab.resize(360, 800)
  for topic in ["Poles and zeros", "Convert", "Diagnosis"] {
    tab.click(topic)
    expect not tab.overflows_horizontally(css("html"))
  }
}

test "no column is squeezed, on any screen" {
  set_time_limit(120s)
  tab = test_tabs.open_tab("/")
  for topic in ["Convert", "Diagnosis"] {
    tab.click(topic)
    for width in [360, 390, 600, 1024, 1400] {
      tab.resize(width, 800)
      for side in ["first", "last"] {
        expect tab.bounding_box(css(".results .columns > :{side}-child")).width >= 300.0
      }
    }
  }
}

test "random use with a reference breaks nothing" {
  set_time_limit(300s)
  open_both(digitizer_twice, "{station_sheet}\n{sheet_in_volts}").run_random_steps(60)
}

test "three curves and their keys fit a phone" {
  set_time_limit(120s)
  tab = open_both(factor_in_hertz, "{sheet_in_volts}\n{station_sheet}")
  try_best_guess(tab)
  tab.resize(360, 800)
  expect tab.count(css(".key")) == 3 and not tab.overflows_horizontally(css("html"))
  expect not tab.overflows_horizontally(css(".readout"))
  expect tab.bounding_box(css(".reference .drop-zone")).width >= 300.0
}
