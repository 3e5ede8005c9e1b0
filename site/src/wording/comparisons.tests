import ../examples { Example }
import ../rules/comparison { Band }
import ../testing/outcomes { channel }
import ../testing/samples { sheet_in_volts, station_sac, station_sheet }

fn advice(file: Str, trusted: Str) -> Text {
  how_to_compare_heights(channel(file), channel(trusted))
}

// The lines that the advice quotes for one of the two texts.
fn lines_for(name: Str, advice: Str) -> Text {
  part = (advice.cut_text("the {name} needs").1 else "").cut_text("”.").0
  "{part}”".split_text("“").list()[1..].map(rest => rest.cut_text("”").0).join("\n")
}

fn gives_heights(file: Str, trusted: Str) -> Bool {
  baseline = Baseline { response: channel(trusted), band: Band { low: 1.0, high: 2.0 } }
  baseline.gives_heights(channel(file))
}

test "adding the lines that are asked for, to whichever text lacks them, gives heights" {
  texts: List<Text> = [
    station_sheet,
    station_sac,
    sheet_in_volts,
    station_sheet.replace("Sensor gain", "#"),
    sheet_in_volts.replace("Sensor gain", "#"),
    station_sac.replace("* SENS", "* ").replace("CONSTANT", "#"),
    Example.gain_twice.contents().replace("B058", "# "),
  ]

  (file, trusted) = (texts[each(0..7)], texts[each(0..7)])
  if gives_heights(file, trusted) { return }
  said = advice(file, trusted)
  expect gives_heights(
    "{file}\n{lines_for("file", said)}",
    "{trusted}\n{lines_for("reference", said)}",
  )
}

test "a text whose totals are in volts is told that one line isn't enough" {
  expect advice("{sheet_in_volts}\nTotal sensitivity: 1500 V/(m/s)", station_sheet)
    == "The two curves were made equal at 1 Hz. The file's output is V, not counts. To compare heights, the file needs a line such as “Digitizer gain: 400000 counts/V”, and its output and totals changed to counts."
}

test "StationXML is given a line that it can hold" {
  bare = Example.wrong_motion.contents()
    .replace("StageGain", "Other")
    .replace("InstrumentSensitivity", "Other")
  expect not gives_heights(bare, station_sheet)
  line = lines_for("file", advice(bare, station_sheet))
  expect gives_heights(bare.replace("<Response>", "<Response>{line}"), station_sheet)
}
