// The units of ground motion and of gains.
import ../rules/notation { Length, Notation }
import ../rules/transfer { Motion }

pub data GroundUnit { motion: Motion, length: Length }

fn GroundUnit.name(self) -> Text { @length.unit(@motion) }

// For a gain whose line names only its input.
pub fn GroundUnit.notation(self) -> Notation { Notation { length: @length }.named("per {@name()}") }

pub fn parse_ground_unit(text: Str) -> GroundUnit? {
  name = respell(text)
  if name == "g" {
    return GroundUnit { motion: :acceleration, length: :gravity }
  }

  if name == "gal" {
    return GroundUnit { motion: :acceleration, length: :centimeter }
  }

  (length, time) = name.cut('/')
  motion: Motion = match time else "" {
    "" => :displacement
    "s" => :velocity
    "s2" | "s/s" => :acceleration
    else => return none
  }

  GroundUnit {
    motion,
    length: try Length.all.first_where(it => it != :gravity and respell(it.symbol) == length),
  }
}

pub fn is_same(unit: Str, other: Str) -> Bool { respell(unit) == respell(other) }

// Whether this is a unit of pressure or voltage, or counts for each unit of pressure.
pub fn is_other_input(unit: Str) -> Bool {
  name = respell(unit)
  name == "v" or (name.strip_prefix("count/") else name) is "pa" | "hpa" | "mbar"
}

// The part of a chain that a gain covers, as far as its unit shows.
pub type Span =
  | unstated
  | ground_to_volts(Motion)
  | ground_to_counts(Motion)
  | volts_to_volts
  | volts_to_counts
  | counts_to_counts

pub fn Span.motion(self) -> Motion? {
  if self is :ground_to_volts(motion) | :ground_to_counts(motion) { motion } else { none }
}

pub fn Span.gives_volts(self) -> Bool { self is :ground_to_volts(_) | :volts_to_volts }

pub fn Span.follows_sensor(self) -> Bool {
  self is :volts_to_volts | :volts_to_counts | :counts_to_counts
}

// A gain in volts, counts, meters and seconds.
pub data Quantity { value: F64, span: Span, notation: Notation = Notation {} }

pub fn convert_gain(value: F64, unit: Str) -> Quantity? {
  name = respell(unit)
  if name == "" { return Quantity { value, span: :unstated } }
  if name == "x" { return Quantity { value, span: :volts_to_volts } }
  if name == "db" {
    notation = Notation { form: :decibels, name: "dB" }
    return Quantity { value: 10.0.pow(value / 20.0), span: :volts_to_volts, notation }
  }

  // A SAC header names just the input, as in "(M/S)", and is taken to be in counts.
  if parse_ground_unit(name) is some(ground) {
    return Quantity {
      value: value / ground.length.size,
      span: :ground_to_counts(ground.motion),
      notation: ground.notation(),
    }
  }

  (top, some(bottom)) = name.cut('/') else return none
  is_counts = top == "count"
  scale = if is_counts { 1.0 } else { try volts(top) }
  output = value * scale
  if parse_ground_unit(bottom) is some(ground) {
    return Quantity {
      value: output / ground.length.size,
      span: if is_counts {
        :ground_to_counts(ground.motion)
      } else {
        :ground_to_volts(ground.motion)
      },
      notation: Notation { scale, length: ground.length }.named("{spell(top)}/({ground.name()})"),
    }
  }

  // A digitizer is often described upside down, by the voltage of one count.
  if bottom == "count" {
    if is_counts { return Quantity { value, span: :counts_to_counts } }
    notation = Notation { form: :inverse, scale, name: "{spell(top)}/count" }
    return Quantity { value: 1.0 / output, span: :volts_to_counts, notation }
  }

  input = try volts(bottom)
  Quantity {
    value: output / input,
    span: if is_counts { :volts_to_counts } else { :volts_to_volts },
    notation: Notation { scale: scale / input }.named("{spell(top)}/{spell(bottom)}"),
  }
}

// Undoes `respell` for counts or a voltage.
fn spell(name: Str) -> Text {
  if name == "count" { "counts" } else { name.replace("v", "V").replace("u", "µ") }
}

fn volts(name: Str) -> F64? { prefix_size(try name.strip_suffix("v")) }

table prefix_size(prefix: Str) -> F64? {
  ""   => 1.0
  "c"  => 1e-2
  "m"  => 1e-3
  "u"  => 1e-6
  "n"  => 1e-9
  else => none
}

// Whether a label in lower case has a unit such as "khz" or "krad/s".
pub fn has_prefixed_frequency(label: Str) -> Bool {
  ["hz", "hertz", "rad/", "radian"].any(unit => {
    at = label.bytes.find_bytes(unit) else return false
    at > 0 and (label[at - 1] is 'a'..='z' or label[at - 1] >= 128)
  })
}

const spellings: List<(Text, Text)> = [
  (" per ", "/"), (" ", ""), ("(", ""), (")", ""), ("*", ""), ("·", ""), ("^", ""), ("²", "2"),
  ("µ", "u"), ("μ", "u"), ("sec", "s"), ("volts", "v"), ("volt", "v"), ("counts", "count"),
  ("vs/m", "v/m/s"),
]

fn respell(unit: Str) -> Text {
  var name = unit.trim().lower_ascii()
  for (from, to) in spellings { name = name.replace(from, to) }
  name
}
