// Which field a label of a SAC file or a sheet names. Labels are in lower case here.
import ./words { has_word }

pub type Field =
  | zeros
  | poles
  | constant
  | factor
  | frequency
  | natural_frequency  // It may be given as a period.
  | damping
  | sensitivity
  | sensor_gain
  | gain
  | input
  | output
  | name
  | unknown

pub fn Field.has_frequency(self) -> Bool { self is :factor | :sensitivity | :sensor_gain | :gain }

// The label without what's in its parentheses.
pub fn keyword_of(label: Str) -> Str { label.cut('(').0.trim() }

// Knows labels such as "pole", "zero 2 (hz)" and "p3". A bare "z" is more often a component.
pub fn list_added_to(label: Str) -> Field? {
  keyword = keyword_of(label)
  for (word, letter, field) in [("pole", "p", Field.poles), ("zero", "z", Field.zeros)] {
    number = keyword.strip_prefix(word) else keyword.strip_prefix(letter) else continue
    if keyword == word or number.trim().parse_digits(10) is not none { return field }
  }

  none
}

// `is_in_volts` makes a plain "sensitivity" a stage, as it is on a datasheet, and not the total.
pub fn field_for(label: Str, is_in_volts: Bool = false) -> Field {
  // A label that speaks of poles is never taken for something else, such as A0 or a gain.
  claim if label.cut('(').0.trim().contains("pole") { result is :poles | :unknown }

  keyword = keyword_of(label)
  if keyword.contains("pole") {
    return if keyword.starts_with("poles") { :poles } else { :unknown }
  }

  match keyword {
    "constant" => :constant
    "a0" | "k" => :factor
    "frequency" => :frequency
    "natural frequency" | "natural period" => :natural_frequency
    "damping" => :damping
    "instgain" => :sensor_gain
    "sensitivity" if not is_in_volts => :sensitivity
    "input" | "input unit" | "input units" => :input
    "output" | "output unit" | "output units" => :output
    "name" | "network" | "station" | "location" | "channel" | "start" => :name
    else => field_for_phrase(label)
  }
}

fn field_for_phrase(label: Str) -> Field {
  if label.starts_with("zeros") or label.starts_with("zeroes") { return :zeros }
  if label.contains("freq") {
    return if label.contains("normali") { :frequency } else { :unknown }
  }

  if label.contains("normali") {
    return if label.contains("period") { :unknown } else { :factor }
  }

  is_gain = has_word(label, "gain")
    or ["sensitivity", "generator", "bit weight"].any(word => label.contains(word))
  if not is_gain { return :unknown }
  if label.starts_with("total") or label.starts_with("overall") { :sensitivity } else { :gain }
}
