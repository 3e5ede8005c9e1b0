// The frequency that's written beside A0, the sensor's gain or the total.
import ../examples { Example }
import ../testing/outcomes {
  all_clear, channel, has_height, headline, is_refused, refusal, written,
}

// A0 should be 1.414 at 1 Hz, and 1.001 at 5 Hz.
fn sheet_with_factor(factor: Str) -> Text {
  """
    Zeros (Hz): 0, 0
    Poles (Hz): -0.707 ± 0.707j
    {factor}
    Sensor gain: 170 V/(m/s)
    Digitizer gain: 400000 counts/V
    """
}

test "A0 is checked at the frequency in its label" {
  label = each("Normalization factor (at 5 Hz)", "A0 (at 5 Hz)", "A0 (5 Hz)")
  expect headline(sheet_with_factor("{label}: 1.414")) == "This response is off by 41%."
}

expect refusal(sheet_with_factor("A0 (at 1 Hz): 1.414 at 5 Hz")).line == 3

test "the sensor's gain is for the frequency in its label, or after a number with no unit" {
  gain = each("Sensor gain (at 1 Hz): 141.7 V/(m/s)", "Sensor gain: 141.7 at 1 Hz")
  text = "Natural frequency: 1 Hz\nDamping: 0.6\nA0: 1\n{gain}\nDigitizer gain: 400000 counts/V"
  expect headline(text) == all_clear and has_height(channel(text), 5.67e7)
  expect written(text).ends_with("CONSTANT 6.801790e+07\n")
}

data Line { label: Text, number: Text, unit: Text = "", others: Text = "" }

const digitizer = "Digitizer gain: 400000 counts/V"

// Each way of giving one of the three numbers, with what else its sheet needs.
const lines: List<Line> = [
  Line { label: "A0", number: "1.2" },
  Line { label: "K", number: "12e-1" },
  Line { label: "Normalization factor", number: "1.2" },
  Line { label: "* A0", number: "1.2" },
  Line { label: "Sensor gain", number: "170", unit: "V/(m/s)", others: digitizer },
  Line { label: "Sensor gain", number: "170", others: "Digitizer gain: 4e5" },
  Line { label: "Sensitivity", number: "1.7", unit: "V/cm/s" },
  Line { label: "Generator constant", number: "170", others: "Preamp gain: 32" },
  Line { label: "Geophone gain", number: "170", others: digitizer },
  Line { label: "* INSTGAIN", number: "170", others: digitizer },
  Line { label: "Total sensitivity", number: "6.8e7", unit: "counts/(m/s)" },
  Line { label: "Sensitivity", number: "6.8e7", unit: "counts/(m/s)" },
  Line { label: "* SENSITIVITY", number: "6.8e7", unit: "(M/S)" },
]

// It's put after the other lines, so that the sensor's isn't known for being first.
fn Line.sheet(self, text: Str) -> Text {
  "Zeros (Hz): 0, 0\nPoles (Hz): -0.707 ± 0.707j\n{@others}\n{text}"
}

// The line with the frequency in each place that it could be.
fn Line.spellings(self, frequency: Str) -> List<Text> {
  (label, number, unit) = (@label, @number, @unit)
  var found = List<Text>()
  for phrase in [
    "at {frequency}",
    "AT {frequency}",
    "@{frequency}",
    "(at {frequency})",
    "({frequency})",
    "[ {frequency} ]",
    "(frequency {frequency})",
    "at a frequency of {frequency}",
  ] {
    found.extend([
      "{label} {phrase}: {number} {unit}",
      "{label}: {number} {unit} {phrase}",
      "{label}: {number} {phrase} {unit}",
      "{label}: {phrase} {number} {unit}",
    ])

    if unit != "" {
      found.extend(["{label} ({unit}) {phrase}: {number}", "{label} {phrase} ({unit}): {number}"])
    }
  }

  found.extend(["{label} {frequency}: {number} {unit}", "{label}: {number} {unit}, {frequency}"])
  if unit != "" {
    found.extend([
      "{label} ({unit} at {frequency}): {number}",
      "{label} ({unit}, {frequency}): {number}",
      "{label} ({frequency}, {unit}): {number}",
    ])
  }

  found
}

test "a frequency counts the same wherever it is on its line" {
  line = lines[each(0..lines.size)]
  wanted = channel(line.sheet("{line.label}: {line.number} {line.unit} at 0.5 Hz"))
  expect [wanted.frequency, wanted.gain_frequency, wanted.sensitivity_frequency].has(0.5)
  misread = line.spellings(each("0.5 Hz", ".5Hz", "5e-1 hertz"))
    .filter(text => is_refused(line.sheet(text)) or channel(line.sheet(text)) != wanted)
  expect misread == []
}

test "a line is refused if it gives two frequencies that differ" {
  line = lines[each(0..lines.size)]
  sheets = line.spellings("0.5 Hz").map(text => line.sheet(text))
  second = each("at 5 Hz", "at 5", "(5 Hz)")
  expect sheets.filter(text => not is_refused("{text} {second}")) == []
  expect sheets.filter(text => channel("{text} at 0.50 Hz") != channel(text)) == []
}

test "so is one whose frequency isn't one number of hertz" {
  line = lines[each(0..lines.size)]
  spellings = line.spellings(each("5 kHz", "3 rad/s", "1,5 Hz", "1-10 Hz"))
  expect spellings.filter(text => not is_refused(line.sheet(text))) == []
  for phrase in ["(at 50 s)", "(at 5 cps)", "(above 5 Hz)", "(1 to 10 Hz)", "(4.5 Hz geophone)"] {
    expect refusal(line.sheet("{line.label} {phrase}: {line.number} {line.unit}")).line == 4
  }
}

test "DC is 0 Hz, and so is a bare number that follows “at”" {
  line = each("A0 (at DC): 2", "A0: 2 at DC", "A0 (at 0): 2", "A0: 2 @ 0", "A0 2 (at 0 Hz)")
  expect channel("Poles: -2\n{line}") == channel("Poles: -2\nA0: 2 at 0 Hz")
}

test "other numbers on a line aren't frequencies" {
  (line, plain) = each(
    ("Sensor gain (at 20 °C): 170 V/(m/s)", "Sensor gain: 170 V/(m/s)"),
    ("Sensor gain (at 70% damping) (120 s): 170 V/(m/s)", "Sensor gain: 170 V/(m/s)"),
    ("Sensor gain: 170 V/(m/s)\nGain (1-9 Hz): 2 x", "Sensor gain: 170 V/(m/s)\nGain: 2 x"),
    ("Normalization factor A0 Hz: 2", "A0 (Hz): 2"),
    ("* Sensitivity at 03:00 was low", ""),
  )

  expect channel("Poles: -2\n{line}") == channel("Poles: -2\n{plain}")
}

test "a frequency that can't be put to use gets a note" {
  line = each(
    "Gain: 170 at 5 Hz\nGain: 4e5",
    "Sensor gain: 2 x at 5 Hz\nGenerator constant: 170 V/(m/s)",
    "Frequency: 5 Hz\nA0: 1 at 1 Hz",
  )

  expect channel("Poles: -2\n{line}").notes
    .any(note => note.starts_with("The frequency on line 2 isn't used"))
}

test "RESP has a field for each frequency, so one beside the number is refused" {
  (from, to, line) = each(
    ("1.0008", "1.0008 at 1 Hz", 12),
    ("Gain:                    170", "Gain (1 Hz): 170", 21),
    ("7.29E+10", "7.29E+10 @ 1", 37),
  )

  expect refusal(Example.gain_twice.contents().replace(from, to)).line == line
}

test "a label that could be A0's or its frequency's isn't taken for either" {
  file = channel("Poles: -2\nNormalization factor (freq. 5 Hz): 1.414")
  expect file.unread_lines == [2] and file.frequency is none and file.factor is none
}
