// The units of ground motion and of gains.
import ../rules/transfer { Motion }

// `size` is in meters and seconds, so nm/s has a size of 1e-9.
pub data GroundUnit { motion: Motion, size: F64 }

const standard_gravity = 9.80665

pub fn parse_ground_unit(text: Str) -> GroundUnit? {
  name = respell(text)
  if name == "g" {
    return GroundUnit { motion: :acceleration, size: standard_gravity }
  }

  if name == "gal" { return GroundUnit { motion: :acceleration, size: 0.01 } }
  (length, time) = name.cut('/')
  motion: Motion = match time else "" {
    "" => :displacement
    "s" => :velocity
    "s2" | "s/s" => :acceleration
    else => return none
  }

  GroundUnit { motion, size: try prefix_size(try length.strip_suffix("m")) }
}

pub fn is_same(unit: Str, other: Str) -> Bool { respell(unit) == respell(other) }

// Whether this is a unit of pressure or voltage, or counts for each unit of pressure.
pub fn is_other_input(unit: Str) -> Bool {
  name = respell(unit)
  name == "v" or (name.strip_prefix("count/") else name) is "pa" | "hpa" | "mbar"
}

// A gain in volts, counts, meters and seconds. A sensor's has the motion that it's quoted for, and
// `follows_sensor` is for one whose unit makes it an amplifier's or a digitizer's. `digitizes` is
// for one between volts and counts.
pub data Quantity {
  value: F64,
  motion: Motion? = none,
  gives_volts: Bool = false,
  follows_sensor: Bool = false,
  digitizes: Bool = false,
}

pub fn convert_gain(value: F64, unit: Str) -> Quantity? {
  name = respell(unit)
  if name == "" { return Quantity { value } }
  if name is "x" | "db" {
    ratio = if name == "db" { 10.0.pow(value / 20.0) } else { value }
    return Quantity { value: ratio, gives_volts: true, follows_sensor: true }
  }

  // A SAC header names just the input, as in "(M/S)".
  if parse_ground_unit(name) is some(ground) {
    return Quantity { value: value / ground.size, motion: ground.motion }
  }

  (top, some(bottom)) = name.cut('/') else return none
  gives_volts = top != "count"
  output = if gives_volts { value * (try volts(top)) } else { value }
  if parse_ground_unit(bottom) is some(ground) {
    return Quantity { value: output / ground.size, motion: ground.motion, gives_volts }
  }

  // A digitizer is often described upside down, by the voltage of one count.
  if bottom == "count" {
    ratio = if gives_volts { 1.0 / output } else { output }
    return Quantity { value: ratio, follows_sensor: true, digitizes: gives_volts }
  }

  Quantity {
    value: output / (try volts(bottom)),
    gives_volts,
    follows_sensor: true,
    digitizes: not gives_volts,
  }
}

fn volts(name: Str) -> F64? { prefix_size(try name.strip_suffix("v")) }

table prefix_size(prefix: Str) -> F64? {
  ""   => 1.0
  "c"  => 1e-2
  "m"  => 1e-3
  "u"  => 1e-6
  "n"  => 1e-9
  else => none
}

// Whether a label in lower case has a unit such as "khz" or "krad/s".
pub fn has_prefixed_frequency(label: Str) -> Bool {
  ["hz", "hertz", "rad/", "radian"].any(unit => {
    at = label.bytes.find_bytes(unit) else return false
    at > 0 and (label[at - 1] is 'a'..='z' or label[at - 1] >= 128)
  })
}

const spellings: List<(Text, Text)> = [
  (" per ", "/"), (" ", ""), ("(", ""), (")", ""), ("*", ""), ("·", ""), ("^", ""), ("²", "2"),
  ("µ", "u"), ("μ", "u"), ("sec", "s"), ("volts", "v"), ("volt", "v"), ("counts", "count"),
  ("vs/m", "v/m/s"),
]

fn respell(unit: Str) -> Text {
  var name = unit.trim().lower_ascii()
  for (from, to) in spellings { name = name.replace(from, to) }
  name
}
