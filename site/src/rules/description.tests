// A velocity sheet that lists no poles or zeros gets two zeros from the page.
import ../testing/outcomes { all_clear, channel, headline, reference_from, written }
import ../testing/samples { calibrated_geophone }
import ../wording/findings
import ../wording/slips
import ./checks
import ./explanations { diagnose }

const fast = calibrated_geophone.replace("1 Hz", "28 Hz")
const unchecked = "The numbers agree, but the kind of motion couldn't be checked."

test "a 28 Hz geophone isn't taken for a tilted accelerometer" {
  file = channel(fast)
  expect headline(fast) == unchecked and diagnose(file, none).suggested == []
  expect slips.portrait(file) == "a sensor, giving 6.8×10⁷ counts per m/s at 2800 Hz"
  expect not findings.unchecked_detail(file, :motion).contains("accelerometer")
  expect reference_from(fast) is :usable(_, _)
  expect written(fast).contains("ZEROS 3\n{"   0.000000e+00   0.000000e+00\n".repeat(3)}POLES 2")
  expect written(fast).ends_with("CONSTANT 6.799810e+07\n")
}

test "a lightly damped geophone's peak isn't taken for a third step, or for a reversal" {
  text = calibrated_geophone.replace("0.6", "0.2").replace("1 Hz", each("0.9 Hz", "4.5 Hz"))
  expect headline(text) == unchecked and channel(text).transfer().scale > 0.0
}

expect headline(calibrated_geophone.replace("1 Hz", "14 Hz")) == all_clear
expect headline("{fast}\nZeros (Hz): 0, 0").starts_with("This response is tilted")

test "no sound geophone is blamed, and none is told to change zeros that it never listed" (
  tenths: u16,
  percent: u8,
) {
  (hertz, damping) = (F64(tenths % 2000 + 1) / 10.0, F64(percent % 150 + 5) / 100.0)
  text = calibrated_geophone.replace("0.6", "{damping}").replace("1 Hz", "{hertz} Hz")
  file = channel(text)
  expect headline(text) == all_clear or headline(text) == unchecked
  expect not slips.portrait(file).contains("accelerometer") and file.transfer().scale > 0.0

  // Recordings that disagree bring on the explanations.
  found = diagnose(file, checks.measure(file, each(0.01, 100.0), 1.0))
  for it in found.suggested + found.rejected {
    expect it.causes.all(cause => cause is not :missing_zero | :extra_zero)
  }
}
