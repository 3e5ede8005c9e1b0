// Does what a technician would with a suggestion: downloads the corrected file, and pastes it back.
import ../reading/plain
import ../rules/causes
import ../rules/checks { run_checks, worst_mismatch }
import ../rules/description { Description }
import ../rules/explanations
import ../sac_writer
import ../testing/descriptions { broadband }

table Sensor    | zeros: Str | poles: Str                      | factor: F64 | unit: Str {
  broadband     | "0, 0"     | "-0.04±0.04j, -500±500j, -1000" | 5e8         | "m/s"
  geophone      | "0, 0"     | "-4.443±4.443j"                 | 1.0008      | "m/s"
  accelerometer | ""         | "-222.1±222.1j, -1000"          | 9.871e7     | "m/s2"
}

fn sheet(sensor: Sensor) -> Description {
  plain.read("""
    Zeros: {sensor.zeros}
    Poles: {sensor.poles}
    A0: {sensor.factor} at 5 Hz
    Sensor gain: 170 V/({sensor.unit})
    Digitizer gain: 4e5 counts/V
    Total sensitivity: 6.8e7 counts/({sensor.unit})
    CONSTANT {sensor.factor * 6.8e7}
    """).channels[0]
}

test "whatever slip is planted, a suggestion that fits gives a file that passes every check" {
  sound = sheet(Sensor.all[each(0..Sensor.all.size)])
  expect worst_mismatch(run_checks(sound, none)) < 1.001

  // Undoing a slip that was never made makes the opposite one.
  for slip in causes.possible_causes(sound) {
    planted = causes.correct(sound, [slip])
    stale = Description { ..planted, factor: sound.factor, constant: sound.constant }
    for file in [planted, stale] {
      for it in explanations.diagnose(file, none).suggested.filter(it => it.fits()) {
        again = plain.read(sac_writer.write(it.corrected, :displacement, [])).channels[0]
        results = run_checks(again, none)
        expect results.map(check => check.subject) == [:total(:factor), :total(:constant), :motion]

        // The file has seven digits.
        expect worst_mismatch(results) <= it.leftover * 1.00001
      }
    }
  }
}
