// RESP and StationXML in which a stage has lost its gain.
import ./examples { Example }
import ./outcomes { all_clear, channel, has_height, headline, written }
import ./reading/reader
import ./rules/judgment
import ./rules/reference { assess }
import ./wording/comparisons
import ./wording/slips

pub fn first_lines(count: Int) -> Text {
  Example.gain_twice.contents().lines()[..count].map(line => "{line}").join("\n")
}

// Its sensor's gain is left, but not the digitizer's or the total.
const accelerometer = Example.wrong_motion.contents()
  .replace("m/s", "m/s**2")
  .replace("<Value>427819</Value>", "")
  .replace("<StageGain><Value>419430</Value><Frequency>1</Frequency></StageGain>", "")

fn without_sensor_gain() -> Text {
  lines = first_lines(34).lines().map(line => "{line}")
  (lines[..19] + lines[22..]).join("\n")
}

test "a stage that changes the unit and has no gain is named, and the others aren't multiplied" {
  (text, stage, factor) = each(
    (first_lines(32), 3, "1.000800e+00"),
    (without_sensor_gain(), 1, "1.000800e+00"),
    (accelerometer, 2, "2.459570e+13"),
  )

  expect headline(text) == "Stage {stage} has no gain."
  expect judgment.needs_a_look(channel(text))
  expect not slips.portrait(channel(text)).contains("counts")
  expect written(text).contains("\n* Stage {stage} has no gain, ")
  expect written(text).ends_with("CONSTANT {factor}\n")
    and not written(text).contains("SENSITIVITY")
  expect assess(text, reader.read(text), 0, 0.01, 10.0) is :unusable(obstacle)
    and comparisons.why_not_compared(obstacle).ends_with("its stage {stage} has no gain.")
}

test "a file that ends after its last stage's gain is whole" {
  expect headline(first_lines(34)) == all_clear
    and has_height(channel(first_lines(34)), 2.282e9, hertz: 5.0)
}
