// An explanation's numbers, and a check's, are in the unit of the file's own line.
import ./examples { Example }
import ./rules/checks { Total }
import ./rules/explanations { diagnose }
import ./sac_writer
import ./testing/outcomes { all_clear, channel, headline }
import ./testing/samples { broadband_sheet, per_g }
import ./wording/findings
import ./wording/slips

const resp_in_nanometers = Example.gain_twice.contents()
  .replace("M/S", "NM/S")
  .replace(" 170", " 1.7E-07")
  .replace("7.29E+10", "72.9")

const sac_in_nanometers =
  Example.hertz.contents().replace("UNIT  : M", "UNIT  : NM").replace("e+15", "e+06")

fn advice(text: Str) -> Text {
  slips.instructions(channel(text), diagnose(channel(text), none).suggested[0])
}

fn quote(text: Str, total: Total) -> Text {
  check = checks.check_total(channel(text), total) else panic("It should be checked.")
  findings.check_detail(channel(text), check)
}

test "the best guess's numbers mend the file, and its download is in meters" {
  (text, sentence, mended, constant) = each(
    (per_g, "Make the sensitivity 1×10⁶.", per_g.replace("4e11", "1e6"), "1.006420e+10"),
    (
      resp_in_nanometers,
      "Make the sensitivity 2.27813.",
      resp_in_nanometers.replace("72.9", "2.27813"),
      "2.279948e+09",
    ),
    (
      sac_in_nanometers,
      "Make A0 5.71572×10⁸, and CONSTANT 3.42943×10⁸.",
      sac_in_nanometers.replace("2.304260e+06", "5.71572e8").replace("1.382556e+06", "3.42943e8"),
      "3.429433e+17",
    ),
  )

  corrected = diagnose(channel(text), none).suggested[0].corrected
  expect sac_writer.write(corrected, :displacement, []).ends_with("CONSTANT {constant}\n")
  expect advice(text).ends_with(sentence) and headline(mended) == all_clear
}

expect quote(per_g, :sensitivity)
  == "The file's sensitivity is 4×10¹¹. Its gains (2.5, 400000) come to 1×10⁶."

expect quote(resp_in_nanometers, :sensitivity)
  == "The file's sensitivity is 72.9. Its gains (1.7×10⁻⁷, 32, 419430) come to 2.282."

expect quote(sac_in_nanometers, :constant)
  == "The file says 1.383×10⁶. A0 times the sensitivity is 1.383×10⁶. Both are per nm."

test "gains that don't multiply out as they're written are quoted with their units" {
  (sensor, digitizer, total, listed, expected) = each(
    ("1500 V/(m/s)", "2.5 uV/count", "6e8 counts/(m/s)", "1500, 2.5 µV/count", "6×10⁸"),
    ("15 V per cm/s", "400 counts/mV", "6e8", "15 V/(cm/s), 400 counts/mV", "6×10⁸"),
    ("1500 V/(m/s)", "4e5", "0.6 (NM/S)", "1500, 400000", "0.6 per nm/s"),
    ("1500 V/(m/s)", "20 dB", "1.5e7 mV/(m/s)", "1500, 20 dB", "1.5×10⁷ mV/(m/s)"),
  )

  text = "Poles: -1\nSensor gain: {sensor}\nGain: {digitizer}\nTotal sensitivity: {total}"
  expect quote(text, :sensitivity)
    == "The file's sensitivity is {expected}. Its gains ({listed}) come to {expected}."
}

test "a gain per g that's really per m/s keeps its number, in the download too" {
  text = broadband_sheet.replace("V/(m/s)", "V/g")
  expect advice(text) == "Keep the numbers, and change the unit from g to m/s."
  corrected = diagnose(channel(text), none).suggested[0].corrected
  expect sac_writer.write(corrected, :displacement, []).ends_with("CONSTANT 3.429046e+17\n")
}

test "a change of motion leaves each line its own length" {
  text = "{broadband_sheet.replace("1500 V/(m/s)", "15 V/cm")}\nTotal sensitivity: 0.6 counts/nm"
  expect advice(text)
    == "Keep the numbers, and change the unit from cm to cm/s, and from nm to nm/s."
}
