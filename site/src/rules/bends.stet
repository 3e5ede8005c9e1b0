// Groups a file's poles and zeros by the bend that they cause.
import math
import ./complex { Complex }
import ./description { Description, Root }
import ./transfer { Transfer }

// `sign` is the way that one of them turns the curve.
pub table Role | sign: Int {
  zero         | 1
  pole         | -1
}

// A root, with its conjugate and any repeats. `frequency` is where the bend is, in hertz.
pub data Bend { role: Role, roots: List<Root>, frequency: F64 } where roots.size >= 1

// Returns the bends from the lowest frequency to the highest.
pub fn find_bends(file: Description) -> List<Bend> {
  hertz = file.unit.radians / math.tau
  bends = group(:zero, file.zeros, hertz) + group(:pole, file.poles, hertz)
  bends.sorted_by(bend => bend.frequency.ordered_bits())
}

fn group(role: Role, roots: [Root], hertz: F64) -> List<Bend> {
  var bends = List<Bend>()
  for root in roots {
    if bends.find_where(bend => bend.at() == root.at or bend.at() == root.at.conjugate())
        is some(i) {
      bends[i].roots.push(root)
    } else {
      bends.push(Bend { role, roots: [root], frequency: root.at.length() * hertz })
    }
  }

  bends
}

pub fn Bend.at(self) -> Complex { @roots[0].at }

pub fn Bend.has_conjugates(self) -> Bool { @roots.any(root => root.at != @at()) }

// How much the slope changes here, where 1 is tenfold for each decade.
pub fn Bend.turn(self) -> Int { @role.sign * @roots.size }

// The fraction of critical damping.
pub fn Bend.damping(self) -> F64 { -@at().re / @at().length() }

// The curve as it would be if it went straight on here. Below the bend, the two are the same. Roots
// at the origin have no "below", so for them the curves meet at 1 radian per second.
pub fn Bend.straighten(self, take curve: Transfer, file: Description) -> Transfer {
  for root in @roots {
    at = root.at.scaled(file.unit.radians)
    edit opposites = if @role == :pole { curve.zeros } else { curve.poles }
    opposites.push(at)
    if not at.is_origin() { curve.scale *= at.length().powi(@role.sign) }
  }

  curve
}
