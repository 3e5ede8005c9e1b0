// RESP and StationXML in which a stage has lost its gain.
import ../examples { Example }
import ../rules/judgment
import ../testing/outcomes {
  all_clear, channel, contents_of, has_height, headline, reference_from, written,
}
import ../testing/samples { resp_cut_at }
import ../wording/comparisons
import ../wording/slips

// Its sensor's gain is left, but not the digitizer's or the total.
const xml_without_digitizer = Example.wrong_motion.contents()
  .replace("m/s", "m/s**2")
  .replace("<Value>427819</Value>", "")
  .replace("<StageGain><Value>419430</Value><Frequency>1</Frequency></StageGain>", "")

fn without_sensor_gain() -> Text {
  lines = resp_cut_at(34).lines().map(line => "{line}")
  (lines[..19] + lines[22..]).join("\n")
}

test "a stage that changes the unit and has no gain is named, and the others aren't multiplied" {
  (text, stage, factor) = each(
    (resp_cut_at(32), 3, "1.000800e+00"),
    (without_sensor_gain(), 1, "1.000800e+00"),
    (xml_without_digitizer, 2, "2.459570e+13"),
  )

  expect headline(text) == "Stage {stage} has no gain."
  expect judgment.needs_a_look(channel(text))
  expect not slips.portrait(channel(text)).contains("counts")
  expect written(text).contains("\n* Stage {stage} has no gain, ")
  expect written(text).ends_with("CONSTANT {factor}\n")
    and not written(text).contains("SENSITIVITY")
  expect reference_from(text) is :unusable(obstacle)
    and comparisons.why_not_compared(obstacle).ends_with("its stage {stage} has no gain.")
}

test "a file that ends after its last stage's gain is whole" {
  expect headline(resp_cut_at(34)) == all_clear
    and has_height(channel(resp_cut_at(34)), 2.282e9, hertz: 5.0)
}

// `code` is the RESP blockette that gives its units, and `fields` are those of its number, its
// input and its output.
data WrittenStage { code: Text, fields: (Text, Text, Text), input: Text, output: Text, gain: F64 }

fn WrittenStage.resp(self, number: Int, has_gain: Bool) -> Text {
  gain: Text = if has_gain { "B058F03 Stage: {number}\nB058F04 Gain: {@gain}\n" } else { "" }
  (stage, input, output) = @fields
  units =
    "{@code}{stage} Stage: {number}\n{@code}{input} In: {@input}\n{@code}{output} Out: {@output}\n"
  if number == 1 { "B053F03 Type: A\n{units}B053F07 A0: 1\n{gain}" } else { units + gain }
}

fn WrittenStage.xml(self, number: Int, has_gain: Bool) -> Text {
  gain: Text = if has_gain { "<StageGain><Value>{@gain}</Value></StageGain>" } else { "" }
  """
    <Stage number="{number}"><PolesZeros>
    <InputUnits><Name>{@input}</Name></InputUnits><OutputUnits><Name>{@output}</Name></OutputUnits>
    <PzTransferFunctionType>LAPLACE (HERTZ)</PzTransferFunctionType>
    <NormalizationFactor>1</NormalizationFactor>
    </PolesZeros>{gain}</Stage>
    """
}

const coefficients = ("F04", "F05", "F06")

test "whichever gains are lost, a chain is cleared only at its true height, or with none" {
  (code, fields) = each(
    ("B054", coefficients),
    ("B055", ("F03", "F04", "F05")),
    ("B056", ("F03", "F04", "F05")),
    ("B061", ("F03", "F06", "F07")),
    ("B062", coefficients),
  )

  // The second and fourth stages change no unit, however that's spelled.
  chain = [
    WrittenStage { code: "B053", fields: coefficients, input: "M/S**2", output: "V", gain: 2.0 },
    WrittenStage { code: "B054", fields: coefficients, input: "Volts", output: "V", gain: 1.0 },
    WrittenStage { code, fields, input: each("V", ""), output: "COUNTS", gain: 4e5 },
    WrittenStage {
      code: "B054",
      fields: coefficients,
      input: "COUNTS",
      output: "count",
      gain: 1.0,
    },
  ]

  kept = [each(true, false), each(true, false), each(true, false), each(true, false)]
  (is_xml, has_total) = (each(true, false), each(true, false))
  var text: Text = if is_xml { "<Response>" } else { "" }
  if has_total and is_xml {
    text.add("<InstrumentSensitivity><Value>8e5</Value></InstrumentSensitivity>")
  }

  for i, stage in chain {
    text.add(if is_xml { stage.xml(i + 1, kept[i]) } else { stage.resp(i + 1, kept[i]) })
  }

  if has_total and not is_xml { text.add("B058F03 Stage: 0\nB058F04 Sensitivity: 8e5") }
  if is_xml { text.add("</Response>") }
  (file, is_whole) = (channel(text), kept[0] and kept[2])
  expect (headline(text) == all_clear) == (is_whole or not kept.has(true))
  expect file.is_scaled() == (is_whole or has_total)
  expect not file.is_scaled() or has_height(file, 8e5)
  for number in 1..=4 {
    is_named = kept.has(true) and number is 1 | 3 and not kept[number - 1]
    expect file.notes.any(note => note.starts_with("Stage {number} has no gain")) == is_named
    expect written(text).contains("Stage {number} has no gain") == is_named
  }
}

test "such a channel holds back the all-clear from the others, and a whole one doesn't" {
  // The end date opens a stage before its turn.
  second = resp_cut_at(each(32, 34)).replace("03:00:00", "03:00:00\nB052F23 End date: None")
  whole = contents_of("{resp_cut_at(34)}\n{second}")
  expect judgment.judge(whole.channels[0], whole, none)
    == if second.contains("419430") { :sound } else { :fault_elsewhere }
}

test "a chain that has lost a gain still has its total's height" {
  lines = Example.gain_twice.contents().replace("7.29E+10", "2.28E+09").lines().map(it => "{it}")
  text = (lines[..31] + lines[34..]).join("\n")
  expect headline(text) == "Stage 3 has no gain." and has_height(channel(text), 2.28e9, hertz: 5.0)
  expect written(text).ends_with("CONSTANT 2.281824e+09\n")
}
