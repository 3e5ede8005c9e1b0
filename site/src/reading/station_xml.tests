import ../rules/complex { pair }
import ./numbers { Unreadable }

const sample: Str = embed "../examples/accelerometer.xml"

test "StationXML is read, with or without a namespace" {
  text = each("{sample}", sample.replace("Pole>", "s:Pole>").replace("\"", "'"))
  [file] = read(text).channels else panic("There should be one channel.")
  expect file.name == "XX.PALU.10.HNZ, from 2026-09-02" and file.output == "counts"
  expect file.poles.map(pole => pole.at) == pair(-981.0, 1009.0) + pair(-3290.0, 1263.0)
  expect file.poles[0].line == 19 and file.zeros == []
  expect file.factor == 2.45957e13 and file.sensitivity == 427819.0
  expect file.gains.map(gain => gain.value) == [1.02, 419430.0]
}

test "each channel has only its own stages" {
  files = read(sample + sample.replace("RADIANS/SECOND", "HERTZ")).channels
  expect files.map(file => (file.unit, file.poles.size)) == [(:radians_per_second, 4), (:hertz, 4)]
}

expect read(sample.cut_text("<Pole>").0) fails Unreadable { line: 11, .. }
expect read(sample.replace("<Imaginary>-1009</Imaginary>", "")) fails Unreadable { line: 20, .. }

const unstable = "<Pole><Real>500</Real><Imaginary>0</Imaginary></Pole>"

test "a stage that gives no type is taken to be analog, so its poles are flagged" {
  stage = `<Stage number="3"><PolesZeros>` + "{unstable}</PolesZeros></Stage>"
  file = read(sample.replace("</Response>", "{stage}</Response>")).channels[0]
  expect file.flags() == [:unstable_pole(4)] and file.poles[4].at.re == 500.0
  expect file.notes == ["Stage 3 gives no type, so it's taken to be analog, in rad/s."]
}

test "a pole that's in no stage is refused" {
  (tag, line) =
    each(("<InstrumentSensitivity>", 6), (`<Stage number="2">`, 26), ("</Response>", 33))
  expect read(sample.replace(tag, "{unstable}{tag}")) fails problem and problem.line == line
}

test "what would hide a pole inside a stage is refused" {
  extra = each(
    unstable.replace("Pole", "pole"),
    unstable.replace("<Imaginary>", "<Real>-1</Real><Imaginary>"),
    "<Pole real='500'/>",
    "<Pole/>",
    unstable.replace("</Real>", "</Real><Zero><Imaginary>0</Imaginary></Zero><Real>-1</Real>"),
    "<PzTransferFunctionType>DIGITAL (Z-TRANSFORM)</PzTransferFunctionType>",
  )

  text = sample.replace("</PolesZeros>", "{extra}</PolesZeros>")
  expect read(text) fails Unreadable { line: 23, .. }
}

expect read(sample.replace("<Response>", "<Sensor/><Response><Stage />")) == read(sample)

test "what XML allows around the numbers changes nothing" {
  extra = each(
    `<?xml version="1.0" encoding="UTF-8"?>`,
    `<Sensor name="Budi's V->counts" id = '"1"' />`,
    "<Description>Gunung Awu, 1 > 0</Description >",
    "<Description><![CDATA[<b>new</b>]]></Description>",
  )

  expect read(sample.replace("<Response>", "{extra}<Response>")) == read(sample)
}
