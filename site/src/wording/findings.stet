// Puts flags, doubts and checks into words.
import ../figures { number }
import ../rules/checks { Check, Subject }
import ../rules/contents { Contents, UnplottedStage }
import ../rules/description { Description, Format, Root }
import ../rules/doubts { Doubt, FrequencyDoubt }
import ../rules/flags { Flag }
import ../rules/sensor

pub data FlagNote { title: Text, detail: Text }

// `source` says which text the lines are in, unless that's the file.
pub fn channel_flags(file: Description, source: Str = "") -> List<FlagNote> {
  file.flags().map(flag => {
    FlagNote { title: flag_title(flag), detail: root_detail(file.flagged_root(flag), flag, source) }
  })
}

pub fn unplotted_flags(stage: UnplottedStage, source: Str = "") -> List<FlagNote> {
  stage.flags().map(flag => {
    roots = if flag is :unpaired_zero(_) { stage.zeros } else { stage.poles }
    detail = root_detail(roots[flag.position()], flag, source, is_digital: stage.is_digital)
    FlagNote { title: flag_title(flag), detail: "{detail} Its stage isn't plotted." }
  })
}

// The reference's are given for every channel, and not just the chosen one.
pub fn reference_flags(whole: Contents) -> List<FlagNote> {
  source = " of the reference"
  whole.channels.flat_map(channel => channel_flags(channel, source: source))
    + whole.unplotted.flat_map(stage => unplotted_flags(stage, source: source))
}

table flag_title(flag: Flag) -> Str {
  :unstable_pole(_) => "Unstable pole"
  :unpaired_pole(_) => "Pole with no conjugate"
  :undamped_pole(_) => "Undamped pole"
  :unpaired_zero(_) => "Zero with no conjugate"
}

fn root_detail(root: Root, flag: Flag, source: Str, is_digital: Bool = false) -> Text {
  place = if root.line is some(line) { "Line {line}{source}: " } else { "" }
  reason: Text = match flag {
    :unstable_pole(_) if is_digital =>
      "is outside the unit circle, so a digital filter's output would grow without end."
    :unstable_pole(_) =>
      "has a positive real part, so the output would grow without end. Was a minus sign lost?"
    :undamped_pole(_) => "has no real part, so the output would never settle."
    else => "needs a partner of its own at exactly {figures.root(root.at.conjugate())}."
  }

  "{place}{figures.root(root.at)} {reason}"
}

pub fn gainless_detail(stage: Int) -> Text {
  "Stage {stage} has no gain, though it changes the unit, so the gains aren't multiplied out."
}

pub fn doubt_detail(file: Description, doubt: Doubt) -> Text {
  match doubt {
    :unusual_period(period) => "{figures.seconds(period.written)} is an unusual period. It would be {figures.seconds(period.other)} if the poles are really in {period.other_unit.symbol}. They were read as {file.unit.symbol}."
    :guessed_frequency(it) => "A0 is right only if it was set at {figures.hertz(it.guess)}, and is off by {figures.mismatch(it.mismatch)} at 1 Hz."
  }
}

pub fn how_to_settle(file: Description, doubt: FrequencyDoubt) -> Text {
  "To settle it, look up where it was set, and add a line such as “{frequency_line(file.format, doubt.guess)}” below {doubt.holder.phrase}."
}

fn frequency_line(format: Format, hertz: F64) -> Text {
  match format {
    :sheet | :sac => "Frequency: {figures.hertz(hertz)}"
    :resp => "B053F08 Normalization frequency: {number(hertz)}"
    :station_xml => "<NormalizationFrequency>{number(hertz)}</NormalizationFrequency>"
  }
}

pub table check_title(subject: Subject) -> Str {
  :total(:factor)      => "Normalization factor, A0"
  :total(:sensitivity) => "Chain of gains"
  :total(:constant)    => "CONSTANT"
  :motion              => "Kind of motion"
  :amplitude           => "Your recordings"
  :reference           => "The reference"
}

pub fn check_detail(file: Description, check: Check) -> Text {
  (stated, expected) = (number(check.stated), number(check.expected))
  match check.subject {
    :total(:factor) => "The file says {stated}. {recomputed_factor(file)}"
    :total(:sensitivity) => chain_detail(file, check)
    :total(:constant) => constant_detail(file, check)
    :motion => motion_detail(file)
    :amplitude => "The file gives {stated} {file.output} per m/s at that frequency. Your recordings imply {expected}."
    :reference =>
      "Its amplitudes and the reference's differ by {figures.mismatch(check.mismatch())}."
  }
}

fn chain_detail(file: Description, check: Check) -> Text {
  own = file.sensitivity_notation
  var product = 1.0
  for gain in file.gains { product *= gain.notation.write(1.0) }

  // Bare numbers would puzzle the reader if their units kept them from multiplying out.
  with_unit = not (product / own.write(1.0)).is_near(1.0, 1e-9)
  chain = file.gains
    .filter(gain => gain.value != 1.0)
    .map(gain => figures.gain(gain.value, gain.notation, with_unit: with_unit))
  listed = if chain.size > 1 { " ({chain.join(", ")})" } else { "" }
  stated = figures.gain(check.stated, own, digits: 4, with_unit: with_unit)
  expected = figures.gain(check.expected, own, digits: 4, with_unit: with_unit)
  "The file's sensitivity is {stated}. Its gains{listed} come to {expected}."
}

fn constant_detail(file: Description, check: Check) -> Text {
  own = checks.notation_of(file, :constant)
  stated = figures.gain(check.stated, own, digits: 4)
  expected = figures.gain(check.expected, own, digits: 4)
  is_converted = own.length != :meter or file.sensitivity_notation.name != ""
  unit = if is_converted { " Both are per {own.length.unit(file.motion)}." } else { "" }
  "The file says {stated}. A0 times the sensitivity is {expected}.{unit}"
}

// What can be said when there's too little in the file for a check.
pub fn unchecked_detail(file: Description, subject: Subject) -> Text {
  match subject {
    :total(:factor) => "The file doesn't give one. {recomputed_factor(file)}"
    :total(:sensitivity) if file.sensitivity is none => "The file gives no total. In a SAC file or a typed sheet, add one, as in “Total sensitivity: 6e8 counts/(m/s)”."
    :total(:sensitivity) => "The file doesn't give every stage's gain. In a SAC file or a typed sheet, add them, as in “Digitizer gain: 400000 counts/V”."
    :total(:constant) => {
      implied = file.transfer().converted(file.gain_motion).amplitude(file.reference_frequency())
      "It implies a sensitivity of {number(implied)} {file.output} per {file.gain_motion.unit}. Compare that with the calibration sheets."
    }
    else => motion_detail(file)
  }
}

fn recomputed_factor(file: Description) -> Text {
  assumed: Text = if file.frequency is none {
    " The file names no frequency, so that one is a guess. To set it, add a line such as “{frequency_line(file.format, 5.0)}”."
  } else {
    ""
  }

  "Its poles and zeros need {number(file.expected_factor())} at {figures.hertz(file.reference_frequency())}.{assumed}"
}

fn motion_detail(file: Description) -> Text {
  label = "The file is for {file.motion.name}"
  found = sensor.identify(file.transfer())
    else return "{label}. Its curve isn't that of a usual seismometer or accelerometer, so the shape can't confirm that."

  if file.identify() is none {
    return "{label}. Its zeros were added by this page, so the shape can't confirm that."
  }

  described = found.described_motion() else {
    lacking = found.zeros_lacking(file.motion)
    return "{label}, but {found.kind.phrase} would need {lacking.abs()} {if lacking > 0 { "more" } else { "fewer" }} of its zeros at the origin."
  }

  "{label}, {if described == file.motion { "and" } else { "but" }} its curve is that of {found.kind.phrase}'s response to {described.name}."
}
