// A check's numbers are in the unit of the file's own line.
import ../rules/checks { Total }
import ../testing/outcomes { channel }
import ../testing/samples { per_g, resp_in_nanometers, sac_in_nanometers }

fn quote(text: Str, total: Total) -> Text {
  check = checks.check_total(channel(text), total) else panic("It should be checked.")
  check_detail(channel(text), check)
}

expect quote(per_g, :sensitivity)
  == "The file's sensitivity is 4×10¹¹. Its gains (2.5, 400000) come to 1×10⁶."

expect quote(resp_in_nanometers, :sensitivity)
  == "The file's sensitivity is 72.9. Its gains (1.7×10⁻⁷, 32, 419430) come to 2.282."

expect quote(sac_in_nanometers, :constant)
  == "The file says 1.383×10⁶. A0 times the sensitivity is 1.383×10⁶. Both are per nm."

test "gains that don't multiply out as they're written are quoted with their units" {
  (sensor, digitizer, total, listed, expected) = each(
    ("1500 V/(m/s)", "2.5 uV/count", "6e8 counts/(m/s)", "1500, 2.5 µV/count", "6×10⁸"),
    ("15 V per cm/s", "400 counts/mV", "6e8", "15 V/(cm/s), 400 counts/mV", "6×10⁸"),
    ("1500 V/(m/s)", "4e5", "0.6 (NM/S)", "1500, 400000", "0.6 per nm/s"),
    ("1500 V/(m/s)", "20 dB", "1.5e7 mV/(m/s)", "1500, 20 dB", "1.5×10⁷ mV/(m/s)"),
  )

  text = "Poles: -1\nSensor gain: {sensor}\nGain: {digitizer}\nTotal sensitivity: {total}"
  expect quote(text, :sensitivity)
    == "The file's sensitivity is {expected}. Its gains ({listed}) come to {expected}."
}
