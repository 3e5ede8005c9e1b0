// A velocity sheet that lists no poles or zeros gets two zeros from the page.
import ./calibration_samples { geophone }
import ./outcomes { all_clear, channel, headline, written }
import ./reading/reader
import ./rules/explanations { diagnose }
import ./rules/reference { assess }
import ./wording/findings
import ./wording/slips

const fast = geophone.replace("1 Hz", "28 Hz")
const unchecked = "The numbers agree, but the kind of motion couldn't be checked."

test "a 28 Hz geophone isn't taken for a tilted accelerometer" {
  file = channel(fast)
  expect headline(fast) == unchecked and diagnose(file, none).suggested == []
  expect slips.portrait(file) == "a sensor, giving 6.8×10⁷ counts per m/s at 2800 Hz"
  expect not findings.unchecked_detail(file, :motion).contains("accelerometer")
  expect assess(fast, reader.read(fast), 0, 0.01, 10.0) is :usable(_, _)
  expect written(fast).contains("ZEROS 3\n{"   0.000000e+00   0.000000e+00\n".repeat(3)}POLES 2")
  expect written(fast).ends_with("CONSTANT 6.799810e+07\n")
}

expect headline(geophone.replace("1 Hz", "14 Hz")) == all_clear
expect headline("{fast}\nZeros (Hz): 0, 0").starts_with("This response is tilted")
