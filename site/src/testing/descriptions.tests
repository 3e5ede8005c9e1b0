// Responses as they are once they've been read, with numbers that can be worked out by hand.
import math
import ../rules/complex { Complex, origin, pair }
import ../rules/description { Description, Gain, Root }

pub fn roots(points: [Complex]) -> List<Root> { points.map(at => Root { at }) }

pub fn points(roots: [Root]) -> List<Complex> { roots.map(root => root.at) }

// The curve is flat at 1 Hz, so A0 is the product of the three high poles, to within 0.01%.
pub fn broadband() -> Description {
  Description {
    zeros: roots([origin, origin]),
    poles: roots(pair(-0.04, 0.04) + pair(-500.0, 500.0) + [Complex(-1000.0, 0.0)]),
    factor: 5e8,
    frequency: 1.0,
    gains: [
      Gain { label: "sensor", value: 1500.0 },
      Gain { label: "amplifier", value: 8.0 },
      Gain { label: "digitizer", value: 4e5 },
    ],
    sensitivity: 4.8e9,
  }
}

pub fn broadband_in_hertz() -> Description {
  poles = broadband().poles.map(pole => Root { at: pole.at.scaled(1.0 / math.tau) })
  Description { ..broadband(), unit: :hertz, poles, factor: 5e8 / math.tau.powi(3) }
}

pub fn broadband_as_sac() -> Description {
  Description {
    ..broadband(),
    zeros: roots([origin, origin, origin]),
    motion: :displacement,
    frequency: none,
    constant: 2.4e18,
  }
}
