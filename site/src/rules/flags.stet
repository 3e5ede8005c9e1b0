// Poles and zeros that no real, stable sensor could have.
import ./complex { Complex }

// Each case holds a position in the list of poles, or of zeros.
pub type Flag = unstable_pole(Int) | unpaired_pole(Int) | undamped_pole(Int) | unpaired_zero(Int)

pub fn Flag.position(self) -> Int {
  match self {
    :unstable_pole(i) | :unpaired_pole(i) | :undamped_pole(i) | :unpaired_zero(i) => i
  }
}

pub fn find_flags(zeros: [Complex], poles: [Complex]) -> List<Flag> {
  claim every i, pole in poles { result.has(:unstable_pole(i)) == (pole.re > 0.0) }
  claim every i, pole in poles {
    result.has(:unpaired_pole(i)) == lacks_conjugate(pole, poles)
  }

  // A file that gets no flags has no pole that rings on, and none without its mirror image.
  claim if result.is_empty() {
    every pole in poles { not (pole.re >= 0.0) }
  }

  claim if result.is_empty() {
    every pole in poles {
      pole.im == 0.0 or any other in poles { other.re == pole.re and other.im == -pole.im }
    }
  }

  var flags = List<Flag>()
  for i, pole in poles {
    if pole.re > 0.0 { flags.push(:unstable_pole(i)) }
    if pole.re == 0.0 { flags.push(:undamped_pole(i)) }
    if is_unpaired(pole, poles) { flags.push(:unpaired_pole(i)) }
  }

  for i, zero in zeros {
    if is_unpaired(zero, zeros) { flags.push(:unpaired_zero(i)) }
  }

  flags
}

pub spec fn lacks_conjugate(root: Complex, roots: [Complex]) -> Bool {
  mirrors = roots.count(other => other.re == root.re and other.im == -root.im)
  root.im != 0.0 and (mirrors == 0 or mirrors < roots.count(other => other == root))
}

// A root that's listed twice needs two conjugates. The match has to be exact, since a file prints
// both halves of a pair with the same digits, and a tolerance would let a mistyped one through.
pub fn is_unpaired(root: Complex, roots: [Complex]) -> Bool {
  claim result == lacks_conjugate(root, roots)

  if root.im == 0.0 { return false }
  conjugates = roots.count(other => other == root.conjugate())
  conjugates < max(1, roots.count(other => other == root))
}
