import ../rules/complex { pair }
import ./numbers { Unreadable }

const sample: Str = embed "../examples/accelerometer.xml"

test "StationXML is read, with or without a namespace" {
  text = each("{sample}", sample.replace("Pole>", "s:Pole>").replace("\"", "'"))
  [file] = read(text) else panic("There should be one channel.")
  expect file.name == "XX.PALU.10.HNZ, from 2026-09-02" and file.output == "counts"
  expect file.poles.map(pole => pole.at) == pair(-981.0, 1009.0) + pair(-3290.0, 1263.0)
  expect file.poles[0].line == 19 and file.zeros == []
  expect file.factor == 2.45957e13 and file.sensitivity == 427819.0
  expect file.gains.map(gain => gain.value) == [1.02, 419430.0]
}

test "each channel has only its own stages" {
  files = read(sample + sample.replace("RADIANS/SECOND", "HERTZ"))
  expect files.map(file => (file.unit, file.poles.size)) == [(:radians_per_second, 4), (:hertz, 4)]
}

expect read(sample.cut_text("<Pole>").0) fails Unreadable { line: 11, .. }
expect read(sample.replace("<Imaginary>-1009</Imaginary>", "")) fails Unreadable { line: 20, .. }
