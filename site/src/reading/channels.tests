// Where a SAC file's or a sheet's channels begin, and which are set aside.
import ../examples { Example }
import ../rules/description { Description }
import ../rules/judgment
import ../testing/outcomes { channel, contents_of }
import ../testing/samples { barometer_sac, broadband_sac }
import ./reader

const note = "Left out for having no poles and zeros for ground motion: 1 channel."

test "either field sets a channel aside, in either case, and other unknown units are refused" {
  (unit, is_known) = each(
    ("PA", true),
    ("Pa", true),
    ("hPa", true),
    ("HPA", true),
    ("mbar", true),
    ("MBAR", true),
    ("V", true),
    ("v", true),
    ("kPa", false),
    ("mV", false),
    ("bar", false),
    ("K", false),
  )

  (input, quoted) = each((unit, unit), (unit, "M/S"), ("M", unit))
  other = barometer_sac.replace(": PA", ": {input}").replace("(PA)", "({quoted})")
  match reader.read("{other}\n{broadband_sac}") {
    :readable(whole) => expect is_known and whole.channels.map(it => it.notes) == [[note]]
    :unreadable(problem) => expect not is_known and problem.message.contains("isn't a unit")
  }
}

expect contents_of(
  "{barometer_sac.replace(": PA", ": M").replace("(PA)", "(COUNTS/PA)")}\n{broadband_sac}"
).channels.size == 1

const header_lines: List<Text> = [
  "* NETWORK : XX",
  "* CHANNEL : BDF",
  "* OUTPUT UNIT : V",
  "* A0 : 7",
  "* FREQUENCY : 0.02",
  "* INSTGAIN : 0.02 (PA)",
]

fn neighbors() -> List<Text> {
  [
    broadband_sac,
    "Frequency: 0.05 Hz\n{broadband_sac}",
    "{broadband_sac}\nDigitizer gain: 4e5\nFrequency: 5 Hz",
    "ZEROS 3\nPOLES 2\n-0.04 0.04\n-0.04 -0.04\nCONSTANT 6e8",
    "* A0 : 1\n* STATION : POS1\nPOLES 1\n-9 0",
    Example.hertz.contents(),
    Example.sound.contents(),
  ]
}

fn without_notes(file: Description) -> Description { Description { ..file, notes: [] } }

test "whatever fields a barometer and its neighbors have, none gets another's" (
  kept: (Bool, Bool, Bool, Bool, Bool, Bool),
  place: u8,
  first: u8,
  second: u8,
) {
  is_kept = [kept.0, kept.1, kept.2, kept.3, kept.4, kept.5]
  var header = [0, 1, 2, 3, 4, 5].filter(i => is_kept[i]).map(i => header_lines[i])

  // A header that has NETWORK begins with it.
  start = if kept.0 { 1 } else { 0 }
  header.insert(
    start + Int(place) % (header.size + 1 - start),
    each("* INPUT UNIT : PA", "* SENSITIVITY : 8000 (PA)"),
  )

  lists = each(
    "ZEROS 1\nPOLES 1\n-0.0628 0\nCONSTANT 8000",
    "POLES 1\n-0.0628 0\nCONSTANT 8000",
    "ZEROS 1\nCONSTANT 8000\nPOLES 1\n-0.0628 0",
    "CONSTANT 8000\nZEROS 1\nPOLES 1\n-0.0628 0",
    "POLES 1\n-0.0628 0\nCONSTANT 8000\nZEROS 1",
  )

  all = neighbors()
  (above, below) = (all[Int(first) % all.size], all[Int(second) % all.size])
  top = "{above}\n{header.join("\n")}\n{lists}\n"
  whole = contents_of(top + below)
  apart = contents_of(above).channels + contents_of("\n".repeat(top.lines().size) + below).channels
  expect whole.channels.map(without_notes) == apart.map(without_notes)
  expect whole.unplotted.map(it => it.poles.map(pole => pole.at.re)) == [[-0.0628]]
}

test "a barometer has every flag that it would have if it were plotted" {
  (zero, pole) = (each("0 0", "-1 2"), each("-1 0", "1 0", "0 0", "-1 2"))
  lists = "ZEROS 1\n{zero}\nPOLES 1\n{pole}"
  whole = contents_of("* INPUT UNIT : PA\n{lists}\n{broadband_sac}")
  expect whole.unplotted.flat_map(it => it.flags()) == channel(lists).flags()
  expect judgment.judge(whole.channels[0], whole, none)
    == if zero == "0 0" and pole == "-1 0" { :sound } else { :flagged_elsewhere }
}

test "a line of a barometer's that could hold a pole holds back the all-clear" {
  whole = contents_of("{barometer_sac}\nKutub: 500\n{broadband_sac}")
  expect judgment.judge(whole.channels[0], whole, none) == :faulty(:partly_read(9))
}
