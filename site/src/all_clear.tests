// Damages sound files in every way of some kind, and expects the all-clear only where it's true.
import ./examples { Example }
import ./reading/reader
import ./testing/outcomes { channel, contents_of, is_cleared }
import ./testing/samples { labeled_accelerometer, sound_files }

test "an unstable pole that's typed below StationXML isn't passed over" {
  expect reader.read(labeled_accelerometer("m/s**2", "m/s**2") + "Pole: 500")
      is :unreadable(problem)
    and problem.line == 35
}

test "a remark after a RESP file's pole doesn't take its place" {
  text = Example.gain_twice.contents()
    .replace("-4.443   4.443  0  0", "4.443 4.443 0 0 # was: 0 -4.443 4.443")
  expect channel(text).flags().has(:unstable_pole(0))
}

test "an unstable pole in any format, on any line of any other, ends the all-clear" {
  text = sound_files()[each(0..4)]
  pole: Text = each(
    "Pole: 500",
    "POLES 1\n500 0",
    "B053F15-18 0 500 0 0 0",
    "<Pole><Real>500</Real><Imaginary>0</Imaginary></Pole>",
  )

  expect is_cleared(text)
  lines = text.lines().map(line => "{line}")
  for i in 0..=lines.size {
    damaged = (lines[..i] + [pole] + lines[i..]).join("\n")
    expect reader.read(damaged) is :unreadable(_) or not is_cleared(damaged)
  }
}

test "a remark at the end of any line changes nothing that's read" {
  text = sound_files()[each(0..3)]
  expect contents_of(text.replace("\n", " # was: 0 -1 0\n")) == contents_of(text)
}

test "nor does a comment in the middle of any of StationXML's numbers" {
  text = sound_files()[3]
  start = each(">-", ">1", ">2", ">4")
  expect contents_of(text.replace(start, "{start}<!-- was: -1 -->")) == contents_of(text)
}
