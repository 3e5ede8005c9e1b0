// Says what was made of a sheet's natural frequency and damping.
import ../figures
import ../rules/calibration { Calibration }
import ../rules/complex { Complex }
import ../rules/description { RootUnit }

pub fn poles_note(found: Calibration, unit: RootUnit) -> Text {
  own = "{list(found.own_poles(unit))} {unit.symbol}"
  in_hertz: Text = if unit == :hertz { "" } else { "{list(found.own_poles(:hertz))} Hz, or " }
  var note = "The natural frequency and damping give the poles {in_hertz}{own}."
  near = found.listed.map(pole => pole.at).filter(at => found.is_near(at, unit))
  replaced = near.filter(at => found.replaces(at, unit))
  if not replaced.is_empty() { note.add(" The listed {list(replaced)} gave way to {own}.") }
  kept = near.filter(at => not replaced.has(at))
  if not kept.is_empty() {
    note.add(" A flagged pole doesn't give way, which leaves {list(kept)}.")
  }

  note
}

// Names a conjugate pair once, with ±.
fn list(poles: [Complex]) -> Text {
  poles
    .filter(pole => not (pole.im < 0.0 and poles.has(pole.conjugate())))
    .map(pole => figures.root(pole, is_pair: poles.has(pole.conjugate())))
    .join(" and ")
}

pub const zeros_note =
  "The sheet is for velocity and lists no poles or zeros, so it gets two zeros at the origin."

pub fn frequency_note(hertz: F64) -> Text {
  "It's normalized at {figures.hertz(hertz)}, which is 100 times its natural frequency."
}
