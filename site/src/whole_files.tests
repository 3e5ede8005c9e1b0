// Takes text all the way from reading to diagnosis, with no page.
import ./examples { Example }
import ./plot { Frame }
import ./reading/reader
import ./rules/causes
import ./rules/checks
import ./rules/contents { Contents }
import ./rules/description { Description }
import ./rules/explanations
import ./sac_writer
import ./testing/outcomes { best_guess, contents_of, only_channel }
import ./wording/findings
import ./wording/slips

// Nominal responses of common sensors. Their A0s weren't worked out by this program.
table Model        | zeros: Str                      | poles: Str                                      | factor: F64 {
  sts_1            | ""                              | "-0.01234±0.01234j, -39.18±49.12j"              | 3948.58
  sts_2            | ""                              | "-0.037004±0.037016j, -251.33, -131.04±467.29j" | 6.0077e7
  sts_2_in_full    | "-15.15, -176.6, -463.1±430.5j" | "-0.037±0.037j, -15.64, -97.34±400.7j, -374.8, -520.3, -10530±10050j, -13300, -255.097" | 3.4684e17
  trillium_240     | "-91.66, -160.1, -3207"         | "-0.0177±0.0176j, -126.7, -192±259.1j, -557.7±1143j" | 4.517e5
  trillium_compact | "-392, -1960, -1490±1740j"      | "-0.03691±0.03702j, -343, -370±467j, -836±1522j, -4900±4700j, -6900, -15000" | 4.34493e17
}

fn sac_file(model: Model, origin_zeros: Int = 3, extra_gain: F64 = 1.0) -> Description {
  text = """
    * INPUT UNIT : M
    * INSTGAIN : 1500 (M/S)
    * SENSITIVITY : 6e8 (M/S)
    * A0 : {model.factor}
    Zeros: {"0, ".repeat(origin_zeros)}{model.zeros}
    Poles: {model.poles}
    CONSTANT {model.factor * 6e8 * extra_gain}
    """

  only_channel(text)
}

test "common sensors pass, and slips that are planted in them are found" (model: Model) {
  expect checks.run_checks(sac_file(model), none).map(check => check.agrees()) == [true, true, true]
  expect best_guess(sac_file(model, origin_zeros: 2)) == [:missing_zero]
  expect best_guess(sac_file(model, origin_zeros: 4)) == [:extra_zero]
  expect best_guess(sac_file(model, extra_gain: each(1500.0, 4e5))) is [:gain_twice(:constant, _)]
  expect best_guess(causes.correct(sac_file(model), [:factor_converted_to(:radians_per_second)]))
    == [:factor_converted_to(:hertz)]
}

const insertions: List<Text> = [
  "", "-", "0", "e300", "e-300", "\n", ":", "<", ">", "±", "é", " ", "(", "#", "*",
]

test "no damage to an example causes a panic" (example: Example, edits: List<(u16, u8, u8)>) {
  var bytes: List<u8> = example.contents().bytes
  for (place, length, choice) in edits {
    start = Int(place) * 37 % (bytes.size + 1)
    end = min(start + length % 6, bytes.size)
    bytes = concat([bytes[..start], insertions[Int(choice) % insertions.size], bytes[end..]])
  }

  :readable(Contents { channels: files, .. }) = reader.read(bytes.utf8_lossy()) else return
  for file in files {
    for check in checks.run_checks(file, none) { expect findings.check_detail(file, check) != "" }
    for it in explanations.diagnose(file, none).suggested {
      expect slips.portrait(it.corrected) != ""
    }

    expect not plot.path(Frame.around([file.transfer()]).amplitudes(file.transfer()))
      .contains("NaN")
    expect sac_writer.write(file, :acceleration, []) != ""
  }
}

// A KS-54000, as the data centers write it. Its A0 is for 0.02 Hz, where the curve has begun to
// fall.
const borehole = """
  * INPUT UNIT        : M
  * INSTGAIN          : 2.204000e+03 (M/S)
  * SENSITIVITY       : 9.244000e+08 (M/S)
  * A0                : 8.608300e+04
  ZEROS 3
  POLES 5
  -5.943130e+01 +0.000000e+00
  -2.271210e+01 +2.710650e+01
  -2.271210e+01 -2.710650e+01
  -4.800400e-03 +0.000000e+00
  -7.319900e-02 +0.000000e+00
  CONSTANT 7.957513e+13
  """

test "a SAC file that's normalized on the shoulder of its passband needs no correction" {
  whole = contents_of(borehole)
  expect whole.channels[0].reference_frequency() == 0.02
  expect best_guess(whole.channels[0]) == []
}
