// Reads a sheet's natural frequency or period and its damping, and puts their poles in its
// response.
import ../rules/calibration { Calibration }
import ../rules/description { Description }
import ../wording/calibrations as wording
import ./channels { find, find_lack, is_calibrated }
import ./numbers { max_count, unreadable }
import ./statements { Statement }

// Says what's lacking, if a sheet has only one of the two numbers. A bad one is still refused.
pub fn lack_notes(channel: [Statement]) -> List<Text> {
  lack = find_lack(channel) else return []
  for it in channel {
    if it.field == :natural_frequency { _ = read_hertz(it) }
    if it.field == :damping { _ = read_damping(it) }
  }

  [lack]
}

// A second frequency or damping begins a channel. If that leaves `lone` without the other number,
// and it repeats nothing else of its neighbor's, the two were one sheet.
pub fn find_repeat(lone: [Statement], neighbor: [Statement]) -> Text? {
  if not is_calibrated(neighbor) { return none }
  given = try lone.first_where(it => it.is_calibration())
  other = try find(neighbor, given.field)
  labels = Set.of(neighbor.filter(it => not it.is_calibration()).map(it => it.full_label()))
  if lone.any(it => labels.has(it.full_label())) { return none }
  name = if given.field == :damping { "damping" } else { "natural frequency" }
  (first, second) = (min(given.line, other.line), max(given.line, other.line))
  "The {name} is given twice, on lines {first} and {second}. Put a # before one of them."
}

// The file's own poles, zeros, unit and motion have been read already.
pub fn calibrate(edit file: Description, channel: [Statement]) {
  proved require file.calibration is none
    and not file.has_added_zeros
    and not file.has_added_frequency
  claim if succeeds {
    (file.calibration is not none) == is_calibrated(channel)
      and file.follows_calibration()
      and identical(file.listed_poles(), old file.poles)
      and identical(file.unread_lines, old file.unread_lines)
  }

  claim is_calibrated(channel) or (succeeds and identical(file, old file))

  // No listed zero is lost, and only a velocity sheet with no poles gets zeros or a frequency.
  spec is_geophone =
    is_calibrated(channel) and old file.motion == :velocity and old file.poles.is_empty()
  claim if succeeds {
    if is_geophone and old file.zeros.is_empty() {
      file.zeros.size == 2 and every zero in file.zeros { zero.at.is_origin() }
    } else {
      identical(file.zeros, old file.zeros)
    }
  }

  claim if succeeds {
    if is_geophone and old file.frequency is none {
      identical(file.frequency, file.calibration.map(typed => 100.0 * typed.hertz))
    } else {
      identical(file.frequency, old file.frequency)
    }
  }

  if not is_calibrated(channel) { return }
  (some(natural), some(damped)) = (find(channel, :natural_frequency), find(channel, :damping))
    else panic("A calibrated channel has both.")
  (hertz, damping) = (read_hertz(natural), read_damping(damped))

  // The limit is on those that are listed too, however many of them would give way.
  if file.poles.size > max_count { fail numbers.too_many() }

  // If the two poles are flagged, it's for their damping.
  line = if damping > 0.0 { natural.line } else { damped.line }
  found = Calibration { hertz, damping, line, listed: file.poles }
  file.poles = found.poles(file.unit)
  file.notes.push(wording.poles_note(found, file.unit))
  file.calibration = found
  file.complete_geophone()
  if file.has_added_zeros { file.notes.push(wording.zeros_note) }
  if file.has_added_frequency and file.frequency is some(added) {
    file.notes.push(wording.frequency_note(added))
  }
}

fn read_hertz(it: Statement) -> F64 {
  is_period = it.keyword() == "natural period"
  (number, unit) = read_with_unit(it)
  if is_period and unit is not "" | "s" | "sec" | "second" | "seconds" {
    fail unreadable(it.line, "Give the natural period in seconds, as in “Natural period: 1 s”.")
  }

  if not is_period and unit is not "" | "hz" | "hertz" {
    fail unreadable(it.line, "Give the natural frequency in Hz, as in “Natural frequency: 1 Hz”.")
  }

  if number <= 0.0 {
    fail unreadable(it.line, "The {it.keyword()} has to be above zero.")
  }

  if not 1e-6 <= number <= 1e6 {
    fail unreadable(it.line, "The {it.keyword()} has to be from 10⁻⁶ to 10⁶.")
  }

  if is_period { 1.0 / number } else { number }
}

fn read_damping(it: Statement) -> F64 {
  (number, unit) = read_with_unit(it)
  match unit {
    "" => number
    "%" | "percent" => number / 100.0
    else => fail unreadable(it.line, "Give the damping as in “Damping: 0.6” or “Damping: 60%”.")
  }
}

const numeral = ascii_set("0123456789+-.,eEdD")

// The unit follows the number, with or without a space, or else is in the label.
fn read_with_unit(it: Statement) -> (F64, Text) {
  end = it.value.bytes.skip(0, numeral)
  number = numbers.read_real(if end == 0 { it.value } else { it.value[..end] }, it.line)
  unit = if end < it.value.size { it.value[end..] } else { it.label.cut('(').1 else "" }
  (number, (unit.strip_suffix(")") else unit).trim().lower_ascii())
}
