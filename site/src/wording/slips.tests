// An explanation's numbers are in the unit of the file's own line.
import ../rules/explanations { diagnose }
import ../sac_writer
import ../testing/outcomes { all_clear, channel, headline }
import ../testing/samples { broadband_sheet, per_g, resp_in_nanometers, sac_in_nanometers }

fn best_advice(text: Str) -> Text {
  instructions(channel(text), diagnose(channel(text), none).suggested[0])
}

test "the best guess's numbers mend the file, and its download is in meters" {
  (text, sentence, mended, constant) = each(
    (per_g, "Make the sensitivity 1×10⁶.", per_g.replace("4e11", "1e6"), "1.006420e+10"),
    (
      resp_in_nanometers,
      "Make the sensitivity 2.27813.",
      resp_in_nanometers.replace("72.9", "2.27813"),
      "2.279948e+09",
    ),
    (
      sac_in_nanometers,
      "Make A0 5.71572×10⁸, and CONSTANT 3.42943×10⁸.",
      sac_in_nanometers.replace("2.304260e+06", "5.71572e8").replace("1.382556e+06", "3.42943e8"),
      "3.429433e+17",
    ),
  )

  corrected = diagnose(channel(text), none).suggested[0].corrected
  expect sac_writer.write(corrected, :displacement, []).ends_with("CONSTANT {constant}\n")
  expect best_advice(text).ends_with(sentence) and headline(mended) == all_clear
}

test "a gain per g that's really per m/s keeps its number, in the download too" {
  text = broadband_sheet.replace("V/(m/s)", "V/g")
  expect best_advice(text) == "Keep the numbers, and change the unit from g to m/s."
  corrected = diagnose(channel(text), none).suggested[0].corrected
  expect sac_writer.write(corrected, :displacement, []).ends_with("CONSTANT 3.429046e+17\n")
}

test "a change of motion leaves each line its own length" {
  text = "{broadband_sheet.replace("1500 V/(m/s)", "15 V/cm")}\nTotal sensitivity: 0.6 counts/nm"
  expect best_advice(text)
    == "Keep the numbers, and change the unit from cm to cm/s, and from nm to nm/s."
}
