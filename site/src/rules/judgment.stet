// What a file comes to in all, which the page says in its headline.
import ./checks { Check, Measurement, run_checks, worst_mismatch, wrong_signs }
import ./comparison { Baseline, PhaseFault, degrees_apart }
import ./contents { Contents }
import ./description { Description }
import ./distortion { amplitude_ratio }
import ./doubts { Doubt, find_doubts, frequency_doubt, is_right_at_one_hertz, period_doubt }
import ./faults { Fault, find_fault }
import ./flags { lacks_conjugate }
import ./reference { Reference }

// Each F64 is the worst mismatch of the checks that fail.
pub type Judgment =
  | flagged
  | tilted(F64)
  | misscaled(F64)
  | unlike_recordings(F64)
  | unlike_reference(F64)
  | faulty(Fault)
  | flagged_elsewhere
  | out_of_phase(PhaseFault)
  | too_little
  | unknown_motion
  | doubted(Doubt)
  | fault_elsewhere
  | not_compared
  | shapes_only
  | reference_flagged
  | sound
  | sound_and_like_reference

pub spec fn Judgment.is_all_clear(self) -> Bool { self is :sound | :sound_and_like_reference }

// `file` is the channel that's showing, and `whole` is all that was pasted with it.
pub fn judge(
  file: Description,
  whole: Contents,
  measurement: Measurement?,
  reference: Reference = :blank,
) -> Judgment {
  spec made = run_checks(file, measurement, baseline: reference.baseline())
  spec phase = reference.baseline()?.phase_fault(file)
  spec passes = file.flags().is_empty()
    and (every channel in whole.channels { channel.flags().is_empty() })
    and (every stage in whole.unplotted { stage.flags().is_empty() })
    and (every stage in whole.unplotted { stage.unread_lines.is_empty() })
    and file.unread_lines.is_empty()
    and file.gainless_stages.is_empty()
    and wrong_signs(file).is_empty()
    and not file.has_mixed_labels
    and (every check in made { check.agrees() })
    and phase is none
    and (any check in made { check.subject is :total(_) })
    and (any check in made { check.subject == :motion })
    and (file.constant is none or any check in made { check.subject == :total(:constant) })

  spec is_faultless = passes
    and period_doubt(file) is none
    and frequency_doubt(file) is none
    and every channel in whole.channels { not needs_a_look(channel) }

  claim (result == :sound) == (is_faultless and reference == :blank)
  claim (result == :sound_and_like_reference)
    == (is_faultless and reference is :usable(trusted, false) and trusted.gives_heights(file))

  // What keeps a reference from vouching for a file takes the headline only from the all-clear.
  claim (result.is_all_clear() or result is :not_compared | :shapes_only | :reference_flagged)
    == is_faultless

  // Nobody who gave a reference is sent away content with a file that's unlike it.
  claim if result.is_all_clear() and reference != :blank {
    reference is :usable(trusted, _) and is_alike(file, trusted)
  }

  // A phase fault takes the headline, unless that's already bad.
  claim if phase is some(fault) {
    identical(result, :out_of_phase(fault))
      or result.mismatch() is not none
      or result is :flagged | :faulty(:wrong_sign(_) | :mixed_labels) | :flagged_elsewhere
  }

  claim (result is :unlike_reference(_))
    == (file.flags().is_empty()
      and (any check in made { not check.agrees() })
      and every check in made { check.agrees() or check.subject == :reference })

  // A doubt takes the headline only from the all-clear or another channel's fault.
  claim (result is :doubted(:unusual_period(_))) == (passes and period_doubt(file) is not none)
  claim (result is :doubted(:guessed_frequency(_)))
    == (passes and period_doubt(file) is none and frequency_doubt(file) is not none)

  // Nobody is sent away content because the page opened on the wrong channel.
  claim if result.is_all_clear() {
    every channel in whole.channels {
      channel.unread_lines.is_empty()
        and channel.gainless_stages.is_empty()
        and period_doubt(channel) is none
        and every check in run_checks(channel, none) { check.agrees() }
    }
  }

  // No A0 is cleared on the strength of a guess.
  claim if result.is_all_clear() and file.frequency is none { is_right_at_one_hertz(file) }

  // Nothing takes the headline from a bad pole.
  claim (result == :flagged) == not file.flags().is_empty()
  claim every pole in file.poles {
    if pole.at.re > 0.0 or lacks_conjugate(pole.at, file.poles.map(other => other.at)) {
      result == :flagged
    }
  }

  // Otherwise it has the figure of a check that fails, and no failure is worse than that.
  claim every check in made {
    check.agrees()
      or result == :flagged
      or (result.mismatch() is some(shown) and check.mismatch() <= shown)
  }

  claim if result.mismatch() is some(shown) {
    any check in made { not check.agrees() and check.mismatch() == shown }
  }

  // These are why the all-clear rests on no guess, and is given to no file unlike its reference.
  proof doubts.an_undoubted_factor_is_right_at_one_hertz(file, measurement, reference.baseline())
  proof a_file_that_passes_is_alike(file, measurement, reference)
  baseline = reference.baseline()
  results = run_checks(file, measurement, baseline: baseline)
  failing = results.filter(check => not check.agrees())
  if not file.flags().is_empty() { return :flagged }
  if not failing.is_empty() {
    prove identical(results, made)
    prove every check in failing {
      not check.agrees() and any other in made { identical(other, check) }
    }

    prove not failing[0].agrees()
    prove any check in made { not check.agrees() }
    return judge_failures(failing)
  }

  prove every check in made { check.agrees() }
  fault = find_fault(file)
  if fault is some(it) and faults.is_certain(it) { return :faulty(it) }
  if whole.has_flags() { return :flagged_elsewhere }
  if baseline?.phase_fault(file) is some(it) { return :out_of_phase(it) }
  if fault is some(it) { return :faulty(it) }

  // A channel that's set aside can't be chosen, so its unread line is named here.
  if whole.unplotted.flat_map(stage => stage.unread_lines).first() is some(line) {
    prove not passes
    return :faulty(:partly_read(line))
  }

  prove every stage in whole.unplotted { stage.unread_lines.is_empty() }
  if not results.any(check => check.subject is :total(_)) { return :too_little }

  // Programs go by CONSTANT alone, so a right A0 doesn't vouch for the scaling.
  if file.constant is not none and not results.any(check => check.subject == :total(:constant)) {
    return :too_little
  }

  if not results.any(check => check.subject == :motion) { return :unknown_motion }
  if find_doubts(file).first() is some(doubt) { return :doubted(doubt) }
  if whole.channels.any(channel => needs_a_look(channel)) { return :fault_elsewhere }
  judge_reference(file, reference)
}

// For a file in which nothing else was found.
fn judge_reference(file: Description, reference: Reference) -> Judgment {
  claim result.is_all_clear() or result is :not_compared | :shapes_only | :reference_flagged
  claim (result == :sound) == (reference == :blank)
  claim (result == :sound_and_like_reference)
    == (reference is :usable(trusted, false) and trusted.gives_heights(file))

  match reference {
    :blank => :sound
    :unusable(_) => :not_compared
    :usable(trusted, _) if not trusted.gives_heights(file) => :shapes_only
    :usable(_, has_flags) => if has_flags { :reference_flagged } else { :sound_and_like_reference }
  }
}

// Both have a height in one unit, and with neither one rescaled, they're within 5% and 10°.
spec fn is_alike(file: Description, baseline: Baseline) -> Bool {
  opaque

  (written, trusted) = (file.transfer(), baseline.response.transfer().converted(file.motion))
  file.is_scaled()
    and baseline.response.is_scaled()
    and comparison.output_of(file) == comparison.output_of(baseline.response)
    and every hertz in baseline.band.frequencies() {
      ratio = amplitude_ratio(written, trusted, hertz)
      ratio <= 1.050000000001
        and 1.0 / ratio <= 1.050000000001
        and degrees_apart(written, trusted, hertz) <= 10.0
    }
}

proof fn a_file_that_passes_is_alike(
  file: Description,
  measurement: Measurement?,
  reference: Reference,
) {
  claim if reference is :usable(trusted, _)
      and trusted.gives_heights(file)
      and trusted.phase_fault(file) is none
      and (every check in run_checks(file, measurement, baseline: reference.baseline()) {
        check.agrees()
      }) {
    is_alike(file, trusted)
  }
}

// Whether the channel fails a check, has a fault, or has a period in doubt. Its flags don't count.
pub fn needs_a_look(channel: Description) -> Bool {
  // A file can have thousands of channels, and this often saves running their checks.
  if faults.found_in_reading(channel) is not none { return true }
  run_checks(channel, none).any(check => not check.agrees())
    or find_fault(channel) is not none
    or period_doubt(channel) is not none
}

fn judge_failures(failing: [Check]) -> Judgment {
  claim result.mismatch() is some(shown)
    and (every check in failing { check.mismatch() <= shown })
    and (failing.is_empty() or any check in failing { check.mismatch() == shown })

  claim (result is :unlike_reference(_))
    == (not failing.is_empty() and every check in failing { check.subject == :reference })

  worst = worst_mismatch(failing)
  if failing.any(check => check.subject == :motion) { return :tilted(worst) }
  if failing.all(check => check.subject == :amplitude) { return :unlike_recordings(worst) }
  if failing.all(check => check.subject == :reference) { return :unlike_reference(worst) }
  :misscaled(worst)
}

pub spec fn Judgment.mismatch(self) -> F64? {
  match self {
    :tilted(worst) | :misscaled(worst) | :unlike_recordings(worst) | :unlike_reference(worst) =>
      worst
    else => none
  }
}
