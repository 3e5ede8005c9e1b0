// Damages the examples in every way of some kind, and expects no false all-clear and no panic.
import ../examples { Example }
import ../plot { Frame }
import ../reading/reader
import ../rules/checks
import ../rules/contents { Contents }
import ../rules/explanations
import ../sac_writer
import ../testing/outcomes { channel, contents_of, is_cleared }
import ../testing/samples { labeled_accelerometer, sound_files }
import ../wording/findings
import ../wording/slips

test "an unstable pole that's typed below StationXML isn't passed over" {
  expect reader.read(labeled_accelerometer("m/s**2", "m/s**2") + "Pole: 500")
      is :unreadable(problem)
    and problem.line == 35
}

test "a remark after a RESP file's pole doesn't take its place" {
  text = Example.gain_twice.contents()
    .replace("-4.443   4.443  0  0", "4.443 4.443 0 0 # was: 0 -4.443 4.443")
  expect channel(text).flags().has(:unstable_pole(0))
}

test "an unstable pole in any format, on any line of any other, ends the all-clear" {
  text = sound_files()[each(0..4)]
  pole: Text = each(
    "Pole: 500",
    "POLES 1\n500 0",
    "B053F15-18 0 500 0 0 0",
    "<Pole><Real>500</Real><Imaginary>0</Imaginary></Pole>",
  )

  expect is_cleared(text)
  lines = text.lines().map(line => "{line}")
  for i in 0..=lines.size {
    damaged = (lines[..i] + [pole] + lines[i..]).join("\n")
    expect reader.read(damaged) is :unreadable(_) or not is_cleared(damaged)
  }
}

test "a remark at the end of any line changes nothing that's read" {
  text = sound_files()[each(0..3)]
  expect contents_of(text.replace("\n", " # was: 0 -1 0\n")) == contents_of(text)
}

test "nor does a comment in the middle of any of StationXML's numbers" {
  text = sound_files()[3]
  start = each(">-", ">1", ">2", ">4")
  expect contents_of(text.replace(start, "{start}<!-- was: -1 -->")) == contents_of(text)
}

const insertions: List<Text> = [
  "", "-", "0", "e300", "e-300", "\n", ":", "<", ">", "±", "é", " ", "(", "#", "*",
]

test "no damage to an example causes a panic" (example: Example, edits: List<(u16, u8, u8)>) {
  var bytes: List<u8> = example.contents().bytes
  for (place, length, choice) in edits {
    start = Int(place) * 37 % (bytes.size + 1)
    end = min(start + length % 6, bytes.size)
    bytes = concat([bytes[..start], insertions[Int(choice) % insertions.size], bytes[end..]])
  }

  :readable(Contents { channels: files, .. }) = reader.read(bytes.utf8_lossy()) else return
  for file in files {
    for check in checks.run_checks(file, none) { expect findings.check_detail(file, check) != "" }
    for it in explanations.diagnose(file, none).suggested {
      expect slips.portrait(it.corrected) != ""
    }

    expect not plot.path(Frame.around([file.transfer()]).amplitudes(file.transfer()))
      .contains("NaN")
    expect sac_writer.write(file, :acceleration, []) != ""
  }
}
