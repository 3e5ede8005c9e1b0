import math
import ../rules/complex { origin, pair }
import ./numbers { Unreadable }

const sample: Str = embed "../examples/gain_twice.resp"

fn filter_stage(kind: Str) -> Text {
  """
    B053F03 Transfer function type: {kind}
    B053F04 Stage sequence number: 4
    B053F07 A0 normalization factor: 100
    B053F14 Number of poles: 1
    B053F15-18 0 -100 0 0 0
    """
}

test "a RESP file is read stage by stage" {
  [file] = read(sample).channels else panic("There should be one channel.")
  expect file.name == "XX.KWAH.00.EHZ, from 2026.318" and file.motion == :velocity
  expect file.zeros.map(zero => zero.at) == [origin, origin]
  expect file.poles.map(pole => pole.at) == pair(-4.443, 4.443) and file.poles[0].line == 18
  expect file.factor == 1.0008 and file.frequency == 5.0 and file.sensitivity == 7.29e10
  expect file.gains.map(gain => "{gain.label} {gain.value}")
    == ["sensor gain 170", "stage 2 gain 32", "digitizer gain 419430"]
}

test "a later analog stage is brought to the sensor's unit" {
  file = read(sample + filter_stage("B [Analog (Hz)]")).channels[0]
  expect file.poles[2].at == Complex(-100.0 * math.tau, 0.0)
  expect file.factor == 1.0008 and file.later_factor.is_near(628.32, 0.01)
}

test "a digital stage's poles are left out, with a note" {
  file = read(sample + filter_stage("D")).channels[0]
  expect file.poles.size == 2 and file.notes.size == 1
}

test "a barometer is left out, with a note" {
  barometer = sample.replace("M/S", "PA")
  expect read(sample + barometer + sample).channels.map(file => file.notes.size) == [1, 1]
  expect read(barometer) fails Unreadable { .. }
}

expect read(sample.replace("B053F10-13  1", "#")) fails Unreadable { line: 14, .. }
expect read(sample.replace("number:   2", "number: 1")) fails Unreadable { line: 25, .. }

test "a stage that gives no type is analog, even after a digital one" {
  untyped = "\nB053F04 Stage: 5\nB053F14 Poles: 1\nB053F15-18 0 0.5 0 0 0"
  expect read(sample + filter_stage("D") + untyped).channels[0].flags() == [:unstable_pole(2)]
}

test "poles under the whole chain's number aren't lost" {
  expect read(sample + filter_stage("A").replace("number: 4", "number: 0")).channels[0].poles.size
    == 3
}

test "what would hide a pole is refused" {
  extra = each(
    "#\nB043F16-19 0 500 0 0 0",
    "#\nB053F15 0 500 0 0 0",
    "B053F03 Type: D\nB053F04 Stage: 1",
    "B053F03 Type: A\nB053F14 Poles: 1\nB053F15-18 0 0.5 0 0 0",
  )

  expect read(sample + extra) fails Unreadable { line: 40, .. }
}
