// Puts explanations into words.
import math
import ../figures { number }
import ../rules/causes { Cause }
import ../rules/checks { Total }
import ../rules/description { Description, Gain }
import ../rules/doubts { frequency_doubt }
import ../rules/explanations { Explanation }
import ../rules/notation { Length }
import ../rules/sensor
import ../rules/transfer { Motion }

// The page gets an explanation's name only together with what it would leave, and any guess that
// this rests on.
pub data Summary { title: Text, leftover: Text, guess: Text? }

pub fn summarize(explanation: Explanation) -> Summary {
  claim result.leftover == figures.mismatch(explanation.leftover)
  claim (result.guess is none) == (frequency_doubt(explanation.corrected) is none)

  Summary {
    title: explanation.causes.map(cause => "{title(cause, explanation.corrected)}.").join(" "),
    leftover: figures.mismatch(explanation.leftover),
    guess: frequency_doubt(explanation.corrected).map(it => {
      "This is at a guessed {figures.hertz(it.guess)}. At 1 Hz, A0's mismatch would be {figures.mismatch(it.mismatch)}."
    }),
  }
}

fn title(cause: Cause, corrected: Description) -> Text {
  match cause {
    :unit_mislabeled(unit) => "The poles, zeros and A0 are really in {unit.symbol}"
    :roots_too_small => "The poles and zeros lack a factor of 2π"
    :roots_too_large => "The poles and zeros have a factor of 2π too many"
    :factor_converted_to(:hertz) => "A0 is scaled for hertz, unlike the poles"
    :factor_converted_to(:radians_per_second) => "A0 is scaled for radians, unlike the poles"
    :frequency_in_radians => "A0 was worked out at f instead of 2πf"
    :missing_zero => "A zero at the origin is missing"
    :extra_zero => "There's a zero too many at the origin"
    :motion_mislabeled(motion) => "The input is really {motion.name}"
    :made_from_wrong_label(_, real) => {
      unit = corrected.sensitivity_notation.length.unit(real)
      "The file was made from the wrong label, and its sensitivity is really per {unit}"
    }
    :gain_twice(total, gain) => "The {name(gain)} is applied twice, through {total.phrase}"
    :gain_left_out(total, gain) => "The {name(gain)} is missing from {total.phrase}"
    :stage_repeated(gain) => "The {gain.label} repeats an earlier stage"
    :stage_left_out(gain) => "The {name(gain)} is missing from the stages"
  }
}

// The reference's gain may be nowhere in the file, so it's named with its value.
fn name(gain: Gain) -> Text {
  if gain.is_from_reference { "reference's {gain.label} of {amount(gain)}" } else { gain.label }
}

// What to change in the file. It names each total's new value, since one change can carry into
// others.
pub fn instructions(file: Description, explanation: Explanation) -> Text {
  // The second of two changes is made to the file as the first has left it.
  var sentences = List<Text>()
  for i, cause in explanation.causes {
    sentences.push(remedy(causes.correct(file, explanation.causes[..i]), cause))
  }

  changes = Total.all.filter_map(total => {
    value = try as_written(explanation.corrected, total)
    if as_written(file, total) == value { none } else { "{total.phrase} {value}" }
  })

  if not changes.is_empty() { sentences.push("Make {changes.join(", and ")}.") }
  sentences.join(" ")
}

fn as_written(file: Description, total: Total) -> Text? {
  figures.gain(try checks.stated_total(file, total), checks.notation_of(file, total))
}

fn remedy(file: Description, cause: Cause) -> Text {
  match cause {
    :unit_mislabeled(unit) =>
      "They're being read as {file.unit.symbol}. Keep the numbers, and label them {unit.symbol}."
    :roots_too_small =>
      "That happens when values in hertz are copied as radians per second. Multiply each by 2π."
    :roots_too_large =>
      "That happens when values in radians per second are taken for hertz. Divide each by 2π."
    :factor_converted_to(unit) => {
      power = file.excess_poles().abs()
      verb = if (unit == :hertz) == (file.excess_poles() > 0) { "Multiply" } else { "Divide" }
      "For this {file.gain_motion.name} curve, A0 differs by (2π){figures.superscript(power)} between hertz and radians. {verb} it by {number(math.tau.powi(power))}."
    }
    :frequency_in_radians =>
      "The frequency in hertz was used as radians per second. Work A0 out again."
    :missing_zero =>
      "Each step from acceleration to velocity to displacement needs one more. Add one."
    :extra_zero => "That happens when a response is converted twice. Remove one."
    :motion_mislabeled(motion) => {
      var lengths = gain_lengths(file)
      if file.motion == file.gain_motion and file.input_length is some(input) {
        lengths.push(input)
      }

      "Keep the numbers, and change the unit {unit_changes(lengths, file.gain_motion, motion)}."
    }
    :made_from_wrong_label(label, real) => {
      verb = if real.order > label.order { "add" } else { "remove" }
      zeros = (real.order - label.order).abs().with_noun("zero", "zeros")
      lengths = gain_lengths(file)
      is_plain = file.gains.is_empty() or lengths.all(length => length == :meter)
      whose = if is_plain { "the sensitivity's" } else { "each gain's" }
      "Change {whose} unit {unit_changes(lengths, label, real)}, and {verb} {zeros} at the origin. Keep the other numbers."
    }
    :gain_twice(total, gain) => "Divide {total.phrase} by {amount(gain)}."
    :gain_left_out(total, gain) => "Multiply {total.phrase} by {amount(gain)}."
    :stage_repeated(gain) =>
      "Remove the second stage whose gain is {figures.gain(gain.value, gain.notation)}."
    :stage_left_out(gain) => "Add a stage whose gain is {amount(gain)}."
  }
}

// The lengths in the units of the sensor's gain and the sensitivity, if the file has them.
fn gain_lengths(file: Description) -> List<Length> {
  var lengths = List<Length>()
  if not file.gains.is_empty() {
    own = file.gains.first_where(it => it.notation.length != :meter)?.notation.length
    lengths.push(own else :meter)
  }

  if file.sensitivity is not none { lengths.push(file.sensitivity_notation.length) }
  lengths
}

// Each line keeps its length, so that its number keeps its meaning.
fn unit_changes(lengths: [Length], from: Motion, to: Motion) -> Text {
  var changes = List<Text>()
  for length in if lengths.is_empty() { [Length.meter] } else { lengths } {
    change = "from {length.unit(from)} to {length.unit(to)}"
    if not changes.has(change) { changes.push(change) }
  }

  changes.join(", and ")
}

fn amount(gain: Gain) -> Text { number(gain.value, digits: 6) }

// The figures that someone can look up on a calibration sheet, to tell explanations apart.
pub fn portrait(file: Description) -> Text {
  transfer = file.transfer().converted(file.gain_motion)
  kind = file.identify()?.kind.phrase else "a sensor"
  period =
    sensor.natural_period(transfer).map(it => " with a period of {figures.seconds(it)}") else ""
  if not file.is_scaled() { return "{kind}{period}" }
  hertz = file.reference_frequency()
  sensitivity = number(transfer.amplitude(hertz), digits: 3)
  "{kind}{period}, giving {sensitivity} {file.output} per {file.gain_motion.unit} at {figures.hertz(hertz)}"
}
