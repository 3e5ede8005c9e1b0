// The largest inputs that the limits allow.
import test_tabs { becomes_true, css, open_tab }
import ../examples { Example }
import ../testing/browsing { open_both, open_with }
import ../testing/samples { broadband_sac, calibrated_geophone }

with test_tabs

test "a file of the largest size that can be opened is read" {
  set_time_limit(300s)
  coefficients = "B054F08-09  0  1.000000E-03  0.000000E+00\n".repeat(430)
  network = "{Example.gain_twice.contents()}{coefficients}".repeat(100)
  expect 1_900_000 < network.size <= 2_000_000
  tab = open_tab("/")
  tab.add_file("network.resp", "text/plain", network.bytes)
  tab.drop_files(css(".source .drop-zone"), ["network.resp"])
  expect becomes_true(10s, () => tab.count(css(".channel-picker option")) == 100)
  tab.click(css(".chart .pin", text: "2"))
  expect tab.has_text(css(".story"), "2 poles at 1 Hz.")
}

test "so is a SAC file of that size, in which every other channel is a barometer" {
  set_time_limit(300s)
  comments = "* COMMENT     : as a data center writes one\n".repeat(20)
  barometer = "* CHANNEL : BDF\n* INPUT UNIT : PA\nZEROS 1\nPOLES 1\n-0.0628 0\nCONSTANT 8000\n"
  network = "{comments}{broadband_sac}\n{comments}{barometer}".repeat(990)
  expect 1_900_000 < network.size <= 2_000_000
  tab = open_tab("/")
  tab.add_file("network.sacpz", "text/plain", network.bytes)
  tab.drop_files(css(".source .drop-zone"), ["network.sacpz"])
  expect becomes_true(10s, () => tab.count(css(".channel-picker option")) == 990)
  expect tab.count(css(".tone-good")) == 1 and tab.has_text(css(".note"), ": 990 channels.")
}

test "a channel with the most poles and zeros is diagnosed" {
  set_time_limit(300s)
  roots = List.filled_by(100, i => "-{i + 1}").join(", ")
  tab = open_with("Zeros: {roots}\nPoles: {roots}\nA0: 7\nGain: 7\nTotal gain: 1e9\nCONSTANT 3")
  expect tab.count(css(".tone-bad")) == 1
}

test "a reference of the largest size is read beside such a file, with a flag in every channel" {
  set_time_limit(300s)
  coefficients = "B054F08-09  0  1.000000E-03  0.000000E+00\n".repeat(430)
  network = "{Example.gain_twice.contents()}{coefficients}".repeat(100)
  tab = open_tab("/")
  tab.add_file("network.resp", "text/plain", network.bytes)
  tab.add_file("unstable.resp", "text/plain", network.replace("1  -4.443", "1   4.443").bytes)
  tab.drop_files(css(".source .drop-zone"), ["network.resp"])
  tab.drop_files(css(".reference .drop-zone"), ["unstable.resp"])
  expect becomes_true(10s, () => tab.count(css(".reference-picker option")) == 100)
  tab.click("Show 288 more in the reference")
  expect tab.count(css(".flags li")) == 300 and tab.count(css(".channel-picker option")) == 100
}

test "two channels with the most poles, zeros and gains are compared, and pairs of slips are tried" {
  set_time_limit(300s)
  roots = List.filled_by(100, i => "-{i + 1}").join(", ")
  gains = List.filled_by(100, i => "Gain: {if i < 4 { i + 2 } else { 1 }}").join("\n")
  reference = "Input: m/s2\nZeros: {roots}\nPoles: {roots}\n{gains}"
  tab = open_both(
    "Zeros: {roots}\nPoles: {roots}\nA0: 7\nGain: 7\nTotal gain: 1e9\nCONSTANT 3",
    reference,
  )
  expect tab.count(css(".tone-bad")) == 1 and tab.has_text(css(".verdict"), "another sensor's")
}

test "a sheet of the largest size is read, with thousands of geophones and no list" {
  set_time_limit(300s)
  network = "{calibrated_geophone}\n".repeat(14_800)
  expect 1_900_000 < network.size <= 2_000_000
  tab = open_tab("/")
  tab.add_file("geophones.txt", "text/plain", network.bytes)
  tab.drop_files(css(".source .drop-zone"), ["geophones.txt"])
  expect becomes_true(10s, () => tab.count(css(".channel-picker option")) == 14_800)
  expect tab.count(css(".tone-good")) == 1
}

test "a calibrated channel with the most poles and zeros is diagnosed" {
  set_time_limit(300s)
  zeros = List.filled_by(100, i => "-{i + 1}").join(", ")
  poles = List.filled_by(50, i => "-{i + 1} ± 1j").join(", ")
  tab = open_with(
    "Zeros: {zeros}\nPoles: {poles}\nNatural frequency: 4\nDamping: 0.6\nA0: 7\nGain: 7\nTotal gain: 1e9"
  )
  expect tab.count(css(".tone-bad")) == 1 and tab.has_text(css(".verdict"), "gave way")
}
