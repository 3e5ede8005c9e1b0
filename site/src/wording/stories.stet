// Says what each pole and zero does to the curve.
import ../figures
import ../rules/bends { Bend }
import ../rules/description { Description }
import ../rules/sensor
import ../rules/transfer { Motion, Transfer }

pub fn name(bend: Bend) -> Text {
  bend.roots.size.with_noun(bend.role.name, "{bend.role.name}s")
}

pub fn value(bend: Bend) -> Text { figures.root(bend.at(), is_pair: bend.has_conjugates()) }

pub fn place(bend: Bend) -> Text {
  if bend.at().is_origin() { "the origin" } else { figures.hertz_and_period(bend.frequency) }
}

pub fn heading(bend: Bend) -> Text { "{name(bend)} at {place(bend)}" }

// `motion` is the one that's plotted, which needn't be the file's own.
pub fn story(file: Description, motion: Motion, all: [Bend], index: Size) -> Text {
  bend = all[index]
  first_slope = sensor.origin_order(file.transfer().converted(motion))
  if bend.at().is_origin() {
    return "This makes no bend, but tilts the whole curve, which starts out {slope_phrase(first_slope)}. {conversion(file.transfer(), motion)}".trim()
  }

  before = first_slope + all[..index].filter(it => not it.at().is_origin()).sum(it => it.turn())
  turn = "The curve turns from {slope_phrase(before)} to {slope_phrase(before + bend.turn())}."
  if bend.role == :zero or not bend.has_conjugates() or bend.damping() <= 0.0 { return turn }
  "{turn} The damping is {figures.number(bend.damping(), digits: 2)}, so {corner_phrase(bend.damping())}."
}

pub fn conversion(before: Transfer, to: Motion) -> Text {
  after = before.converted(to)
  (zeros, poles) = (after.zeros.size - before.zeros.size, after.poles.size - before.poles.size)
  var changes = List<Text>()
  if zeros != 0 {
    changes.push(
      "{if zeros > 0 { "adds" } else { "takes away" }} {zeros.abs().with_noun("zero", "zeros")}"
    )
  }

  if poles > 0 { changes.push("adds {poles.with_noun("pole", "poles")}") }
  if changes.is_empty() { return "" }
  "Going from the file's {before.motion.name} to {to.name} {changes.join(" and ")} at the origin."
}

fn slope_phrase(slope: Int) -> Text {
  if slope == 0 { return "flat" }
  "{if slope > 0 { "rising" } else { "falling" }} ×{figures.number(10.0.powi(slope.abs()))} a decade"
}

fn corner_phrase(damping: F64) -> Str {
  if damping < 0.65 {
    "the corner has a peak"
  } else if damping <= 0.8 {
    "the corner is clean"
  } else {
    "the corner is soft"
  }
}
