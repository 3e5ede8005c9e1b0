// All that was read from a text, of which the page plots one channel at a time.
import ./description { Description, Root }
import ./flags { Flag, lacks_conjugate }

pub data Contents {
  channels: List<Description> = [],
  unplotted: List<UnplottedStage> = [],
  // What's lacking in a text that has no channel to note it in.
  notes: List<Text> = [],
}

// A digital filter, or a stage of a channel that doesn't record ground motion.
pub data UnplottedStage {
  zeros: List<Root> = [],
  poles: List<Root>,
  is_digital: Bool,
  // Lines that weren't understood, and could hold a pole.
  unread_lines: List<Int> = [],
}

// A digital filter's poles lie in the z-plane, whose unstable part is outside the unit circle.
pub fn UnplottedStage.flags(self) -> List<Flag> {
  claim every i, pole in @poles {
    result.has(:unstable_pole(i))
      == if @is_digital { pole.at.length() > 1.0 } else { pole.at.re > 0.0 }
  }

  claim every i, pole in @poles {
    result.has(:unpaired_pole(i)) == lacks_conjugate(pole.at, @poles.map(other => other.at))
  }

  // Setting a channel aside hides none of the flags that it would get if it were plotted.
  claim @is_digital or identical(result, Description { zeros: @zeros, poles: @poles }.flags())

  points = @poles.map(pole => pole.at)
  if not @is_digital { return flags.find_flags(@zeros.map(zero => zero.at), points) }
  var found = List<Flag>()
  for i, point in points {
    invariant every j, other in points {
      found.has(:unpaired_pole(j)) == (j < i and lacks_conjugate(other, points))
    }

    invariant every j, other in points {
      found.has(:unstable_pole(j)) == (j < i and other.length() > 1.0)
    }

    if point.length() > 1.0 { found.push(:unstable_pole(i)) }
    if flags.is_unpaired(point, points) { found.push(:unpaired_pole(i)) }
  }

  found
}

pub fn Contents.has_flags(self) -> Bool {
  @channels.any(channel => not channel.flags().is_empty())
    or @unplotted.any(stage => not stage.flags().is_empty())
}

// The pole is somewhere that it gets checked, by the rules for its kind of filter.
pub spec fn Contents.keeps(self, pole: Root, is_digital: Bool) -> Bool {
  (not is_digital and any channel in @channels { pole.is_among(channel.poles) })
    or any stage in @unplotted { stage.is_digital == is_digital and pole.is_in(stage.poles) }
}

pub proof fn a_kept_unstable_pole_is_flagged(whole: Contents, pole: Root) {
  claim if pole.at.re > 0.0 and whole.keeps(pole, false) { whole.has_flags() }
}
