// Which of a sheet's lines are multiplied into its gain.
import ../examples { Example }
import ../rules/checks
import ../rules/explanations { diagnose }
import ../testing/outcomes {
  all_clear, best_guess, channel, contents_of, has_height, headline, is_refused, refusal, written,
}
import ../testing/samples { broadband_sac, broadband_sheet }
import ../wording/slips

test "a second gain for the sensor or the digitizer is refused, with both lines" {
  (line, first) = each(
    ("System sensitivity: 6e8 counts/(m/s)", 4),
    ("Generator constant: 1500 V/(m/s)", 4),
    ("Sensor gain: 1500 V/(m/s)", 4),
    ("Bit weight: 2.5 µV/count", 5),
  )

  problem = refusal("{broadband_sheet}\n{line}")
  expect problem.line == 6 and problem.message.starts_with("Lines {first} and 6 ")
  expect problem.message.contains("“Total sensitivity: 6e8 counts/(m/s)”")
}

test "a sheet that's pasted twice is two channels" {
  files = contents_of("{broadband_sheet}\n{broadband_sheet}").channels
  expect files.size == 2 and files.all(file => has_height(file, 6e8))
}

test "a sensitivity in dB isn't understood, and nor is a longer word with gain in it" {
  text = "{broadband_sheet}\n{each("Cross-axis sensitivity: -40 dB", "Calibrated against: 4021")}"
  expect headline(text) == "Line 6 wasn't understood, and could hold a pole."
  expect has_height(channel(text), 6e8) and written(text).ends_with("CONSTANT 3.429046e+17\n")
}

test "an amplifier's gain in dB is a stage" {
  text = "{broadband_sheet}\nPreamp gain: 20 dB"
  expect headline(text) == all_clear and has_height(channel(text), 6e9)
}

const without_gains = broadband_sheet.cut_text("\nSensor").0

// True things that a sheet could say of that sensor and digitizer, of which none is another stage.
fn bystanders() -> List<Text> {
  var lines = List<Text>()
  for label in ["Gain", "Stage gain", "Nominal sensitivity", "Generator constant", "Bit weight"] {
    for (number, unit) in [
      ("1500", "V/(m/s)"),
      ("15", "V per cm/s"),
      ("1500", "V·s/m"),
      ("0.6", "counts/(nm/s)"),
      ("400000", "counts/V"),
      ("400", "counts/mV"),
      ("2.5", "µV/count"),
    ] {
      lines.extend(["{label}: {number} {unit}", "{label} ({unit}): {number}"])
    }
  }

  for label in ["Cross-axis sensitivity", "Sensitivity to tilt", "Sensor sensitivity"] {
    for rest in [": -40 dB", ": -40dB", " (dB): -40", " in dB: -40", ": 63.5 dB re 1 V/(m/s)"] {
      lines.push(label + rest)
    }
  }

  for word in ["against", "again", "regained", "Gainesville", "bargain"] {
    lines.extend(["{word}: 4021", "Checked {word}: 4021", "Total {word}: 3"])
  }

  lines
}

test "whatever else a sheet says of its gains, and wherever, it has its true height or is refused" {
  stages: List<Text> = [
    "Sensor gain: 1500 V/(m/s)",
    "Preamp gain: 20 dB",
    "Digitizer gain: 400000 counts/V",
  ]
  for line in bystanders() {
    for at in 0..=stages.size {
      text = "{without_gains}\n{(stages[..at] + [line] + stages[at..]).join("\n")}"
      if is_refused(text) { continue }
      expect has_height(channel(text), 6e9) and channel(text).unread_lines == [4 + at]
    }
  }
}

test "stages that can follow one another are all multiplied, however they're labeled" {
  sensor = each("Sensor gain", "Sensitivity", "Generator constant", "Gain1")
  amplifiers = each(
    "Preamp gain: 2 x\nPreamp gain: 5 x",
    "Pre-gain: 10 V/V\nFIR_gain: 1 counts/count",
    "Gain (dB): 20",
    "Amplifier sensitivity: 10",
  )

  digitizer = each("Digitizer gain: 400000 counts/V", "Bit weight: 2.5 µV/count")
  text = "{without_gains}\n{sensor}: 1500 V/(m/s)\n{amplifiers}\n{digitizer}"
  expect headline(text) == all_clear and has_height(channel(text), 6e9)
}

test "a sheet may leave out the digitizer's gain" {
  text = Example.sound.contents().replace("Digitizer gain", "#")
  whole = contents_of(text)
  expect best_guess(whole.channels[0]) == []
}

const true_gains: List<Text> = [
  "Sensor gain: 2000 V/(m/s)",
  "Amplifier gain: 20 dB",
  "Digitizer gain: 2.5 µV/count",
  "Total sensitivity: 8e9 counts/(m/s)",
]

test "true gains, in any order, give a true height in the right unit or none at all" (
  ranks: (u8, u8, u8, u8),
) {
  (has_sensor, has_digitizer, has_total) = (each(true, false), each(true, false), each(true, false))
  (kept, places) =
    ([has_sensor, true, has_digitizer, has_total], [ranks.0, ranks.1, ranks.2, ranks.3])
  lines = [0, 1, 2, 3].filter(i => kept[i]).sorted_by(i => places[i]).map(i => true_gains[i])
  whole = contents_of("Zeros: 0, 0\nPoles: -0.04±0.04j\nA0: 1\n{lines.join("\n")}")
  file = whole.channels[0]
  expect checks.run_checks(file, none).all(check => check.agrees())
  expect (checks.check_total(file, :sensitivity) is not none) == kept.all(is_kept => is_kept)
  expect file.is_scaled() == (has_sensor or has_total)
  if not file.is_scaled() { return }
  (height, unit) = if has_total or has_digitizer { (8e9, "counts") } else { (2e4, "V") }
  expect file.output == unit and file.transfer().amplitude(1.0).is_near(height, height * 1e-3)
}

test "a sensitivity at a frequency is the sensor's if it's in volts, and otherwise the total" {
  text = each(
    broadband_sheet.replace("Sensor gain", "Sensitivity at 1 Hz"),
    "{broadband_sheet}\nSensitivity at 1 Hz: 6e8 counts/(m/s)",
  )

  expect headline(text) == all_clear and has_height(channel(text), 6e8)
  expect written(text).ends_with("CONSTANT 3.429046e+17\n")
}

test "such a total is checked against the stages" {
  text = "{broadband_sheet}\nSensitivity at 1 Hz: 9e11 counts/(m/s)"
  expect headline(text) == "This response is off by ×1500."
  expect slips.summarize(diagnose(channel(text), none).suggested[0]).title
    == "The sensor gain is applied twice, through the sensitivity."
}

test "among gains with no unit, it's the label that shows whose frequency counts" {
  note = "The frequency on line 4 isn't used, since that line isn't taken for the sensor's stage."
  (label, height, constant, is_noted) = each(
    ("Generator constant", 1.1336e8, "1.360358e+08", false),
    ("Coil gain", 9.45e7, "1.133600e+08", true),
  )

  text = """
    Natural frequency: 1 Hz
    Damping: 0.6
    A0: 1
    {label} (at 1 Hz): 141.7
    Preamp gain: 2
    Digitizer gain: 400000 counts/V
    """

  expect headline(text) == all_clear and has_height(channel(text), height)
  expect written(text).ends_with("CONSTANT {constant}\n")
  expect channel(text).notes.has(note) == is_noted
}

test "a header's sensor gain gives way to a unit of motion or the word sensor, and nothing else" {
  (line, values) = each(
    ("Coil gain: 170 V/(m/s)", [170.0][..]),
    ("Sensor gain: 170", [170.0][..]),
    ("Generator constant: 170", [1500.0, 170.0][..]),
  )

  expect channel("* INSTGAIN : 1500 (M/S)\nPoles: -1\n{line}").gains.map(it => it.value) == values
}

test "in a SAC file's comments, a sensitivity in volts is only a remark" {
  expect contents_of("* Sensitivity: 1500 V/(m/s)\n{broadband_sac}")
    == contents_of("*\n{broadband_sac}")
}

test "of several bad gains, a stage's is refused first, then a repeat, and then the total's" {
  total = "Poles: -1\nTotal sensitivity: 6e8 furlongs"
  repeat = "Gain: 1 V/g\nGain: 2 V/g"
  expect refusal("{total}\n{repeat}\nGain: 3 furlongs").line == 5
  expect refusal("{total}\n{repeat}").line == 4
  expect refusal("{total}\nGain: 1 V/g at 1 kHz").line == 2
}
