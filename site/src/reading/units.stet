// The units of ground motion and of gains.
import ../rules/notation { Length, Notation }
import ../rules/transfer { Motion }

pub data GroundUnit { motion: Motion, length: Length }

fn GroundUnit.name(self) -> Text { @length.unit(@motion) }

// For a gain whose line names only its input.
pub fn GroundUnit.notation(self) -> Notation { Notation { length: @length }.named("per {@name()}") }

pub fn parse_ground_unit(text: Str) -> GroundUnit? {
  name = respell(text)
  if name == "g" {
    return GroundUnit { motion: :acceleration, length: :gravity }
  }

  if name == "gal" {
    return GroundUnit { motion: :acceleration, length: :centimeter }
  }

  (length, time) = name.cut('/')
  motion: Motion = match time else "" {
    "" => :displacement
    "s" => :velocity
    "s2" | "s/s" => :acceleration
    else => return none
  }

  GroundUnit {
    motion,
    length: try Length.all.first_where(it => it != :gravity and respell(it.symbol) == length),
  }
}

pub fn is_same(unit: Str, other: Str) -> Bool { respell(unit) == respell(other) }

// Whether this is a unit of pressure or voltage, or counts for each unit of pressure.
pub fn is_other_input(unit: Str) -> Bool {
  name = respell(unit)
  name == "v" or (name.strip_prefix("count/") else name) is "pa" | "hpa" | "mbar"
}

// A gain in volts, counts, meters and seconds. A sensor's has the motion that it's quoted for, and
// `follows_sensor` is for one whose unit makes it an amplifier's or a digitizer's. `digitizes` is
// for one between volts and counts.
pub data Quantity {
  value: F64,
  notation: Notation = Notation {},
  motion: Motion? = none,
  gives_volts: Bool = false,
  follows_sensor: Bool = false,
  digitizes: Bool = false,
}

pub fn convert_gain(value: F64, unit: Str) -> Quantity? {
  name = respell(unit)
  if name == "" { return Quantity { value } }
  if name == "x" {
    return Quantity { value, gives_volts: true, follows_sensor: true }
  }

  if name == "db" {
    notation = Notation { form: :decibels, name: "dB" }
    return Quantity {
      value: 10.0.pow(value / 20.0),
      notation,
      gives_volts: true,
      follows_sensor: true,
    }
  }

  // A SAC header names just the input, as in "(M/S)".
  if parse_ground_unit(name) is some(ground) {
    return Quantity {
      value: value / ground.length.size,
      notation: ground.notation(),
      motion: ground.motion,
    }
  }

  (top, some(bottom)) = name.cut('/') else return none
  gives_volts = top != "count"
  scale = if gives_volts { try volts(top) } else { 1.0 }
  output = value * scale
  if parse_ground_unit(bottom) is some(ground) {
    notation = Notation { scale, length: ground.length }.named("{spell(top)}/({ground.name()})")
    return Quantity {
      value: output / ground.length.size,
      notation,
      motion: ground.motion,
      gives_volts,
    }
  }

  // A digitizer is often described upside down, by the voltage of one count.
  if bottom == "count" {
    if not gives_volts { return Quantity { value, follows_sensor: true } }
    notation = Notation { form: :inverse, scale, name: "{spell(top)}/count" }
    return Quantity { value: 1.0 / output, notation, follows_sensor: true, digitizes: true }
  }

  input = try volts(bottom)
  Quantity {
    value: output / input,
    notation: Notation { scale: scale / input }.named("{spell(top)}/{spell(bottom)}"),
    gives_volts,
    follows_sensor: true,
    digitizes: not gives_volts,
  }
}

// Undoes `respell` for counts or a voltage.
fn spell(name: Str) -> Text {
  if name == "count" { "counts" } else { name.replace("v", "V").replace("u", "µ") }
}

fn volts(name: Str) -> F64? { prefix_size(try name.strip_suffix("v")) }

table prefix_size(prefix: Str) -> F64? {
  ""   => 1.0
  "c"  => 1e-2
  "m"  => 1e-3
  "u"  => 1e-6
  "n"  => 1e-9
  else => none
}

// Whether a label in lower case has a unit such as "khz" or "krad/s".
pub fn has_prefixed_frequency(label: Str) -> Bool {
  ["hz", "hertz", "rad/", "radian"].any(unit => {
    at = label.bytes.find_bytes(unit) else return false
    at > 0 and (label[at - 1] is 'a'..='z' or label[at - 1] >= 128)
  })
}

const spellings: List<(Text, Text)> = [
  (" per ", "/"), (" ", ""), ("(", ""), (")", ""), ("*", ""), ("·", ""), ("^", ""), ("²", "2"),
  ("µ", "u"), ("μ", "u"), ("sec", "s"), ("volts", "v"), ("volt", "v"), ("counts", "count"),
  ("vs/m", "v/m/s"),
]

fn respell(unit: Str) -> Text {
  var name = unit.trim().lower_ascii()
  for (from, to) in spellings { name = name.replace(from, to) }
  name
}
