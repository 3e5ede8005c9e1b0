// Writes poles out in each format, and expects the same ones back. This covers what the readers'
// proofs take as given: telling formats apart, knowing labels and tags, and reading numbers.
import ../reading/reader
import ../rules/judgment

// There are few values, so that conjugates and repeats are common.
type Part = Int where -2 <= it <= 2

data Pole { re: Part, im: Part }

type Format = sac | list | single_lines | numbered_lines | resp | station_xml | untyped_stage

const analog = "<PzTransferFunctionType>LAPLACE (RADIANS/SECOND)</PzTransferFunctionType>"

const sensor_stage =
  "<Response><Stage number='1'><PolesZeros><InputUnits><Name>m/s</Name></InputUnits>{analog}"

fn opening(format: Format, count: Int) -> Text {
  match format {
    :sac => "ZEROS 0\nPOLES {count}"
    :list => "Poles:"
    :single_lines | :numbered_lines => "Zeros:"
    :resp => "B053F03 Type: A\nB053F04 Stage: 1\nB053F05 In: M/S\nB053F14 Poles: {count}"
    :station_xml => sensor_stage
    :untyped_stage => "{sensor_stage}</PolesZeros></Stage>\n<Stage number='2'><PolesZeros>"
  }
}

fn line_for(format: Format, index: Int, pole: Pole) -> Text {
  (re, im) = ("{pole.re}.0E+02", "{if pole.im < 0 { "-" } else { "+" }}{pole.im.abs()}0e-1")
  match format {
    :sac => "  {re}\t{im}"
    :list => "({re} {im}j),"
    :single_lines => "Pole: {re} {im}"
    :numbered_lines => "p{index + 1} = {re}{im}i"
    :resp => "B053F15-18 {index} {re} {im} 7 9"
    :station_xml | :untyped_stage =>
      "<Pole number='{index}'><Real>{re}</Real><Imaginary>{im}</Imaginary></Pole>"
  }
}

fn text_for(format: Format, poles: [Pole]) -> Text {
  lines = List.filled_by(poles.size, i => line_for(format, i, poles[i]))
  is_xml = format is :station_xml | :untyped_stage
  closing = if is_xml { "</PolesZeros></Stage></Response>" } else { "" }
  "{opening(format, poles.size)}\n{lines.join("\n")}\n{closing}"
}

test "the poles that are pasted are the ones that are read and flagged" (
  poles: List<Pole>,
  format: Format,
) {
  reading = reader.read(text_for(format, poles))
  expect (reading is :unreadable(_)) == (poles.size > 100)
  :readable(whole) = reading else return
  [file] = whole.channels else panic("There should be one channel.")
  expect file.poles.size == poles.size and file.zeros == [] and whole.unplotted == []
  first_line = opening(format, poles.size).lines().size + 1
  flags = file.flags()
  var is_any_bad = false
  for i, pole in poles {
    found = file.poles[i]
    expect found.at.re == F64(100 * pole.re) and found.at.im == F64(pole.im)
    expect found.line == first_line + i

    // The imaginary parts of a pole's copies and conjugates cancel, unless one side has more.
    surplus = poles.filter(it => it.re == pole.re and it.im.abs() == pole.im.abs()).sum(it => it.im)
    expect flags.has(:unpaired_pole(i)) == (surplus * pole.im > 0)
    expect flags.has(:unstable_pole(i)) == (pole.re > 0)
    if pole.re >= 0 or surplus != 0 { is_any_bad = true }
  }

  expect (judgment.judge(file, whole, none) == :flagged) == is_any_bad
}
