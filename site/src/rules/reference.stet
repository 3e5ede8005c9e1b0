// What the reference box comes to: a response to compare the file with, or why there's none.
import ../reading/numbers { Unreadable }
import ../reading/reader { Reading }
import ./checks { run_checks, worst_mismatch, wrong_signs }
import ./comparison { Band, Baseline }
import ./description { Description }
import ./faults { Fault, find_fault }

// `has_flags` is for any in the rest of its text, since a flagged channel isn't usable.
pub type Reference = blank | unusable(Obstacle) | usable(baseline: Baseline, has_flags: Bool)

pub type Obstacle =
  | refused(Unreadable)
  | no_response
  | flagged
  | misscaled(F64)
  | faulty(Fault)
  | bad_band

pub fn Reference.baseline(self) -> Baseline? {
  if self is :usable(baseline, _) { baseline } else { none }
}

// `reading` is that of `text`. It's passed in so that a new band doesn't have the text read again.
pub fn assess(text: Str, reading: Reading, channel: Int, low: F64?, high: F64?) -> Reference {
  claim (result == :blank) == text.is_blank()
  claim (result is :usable(_, _))
    == (not text.is_blank()
      and low is some(from)
      and high is some(to)
      and 0.0 < from < to
      and reading is :readable(whole)
      and whole.channels.get(channel) is some(response)
      and is_fit_to_trust(response))

  // It's the chosen channel and band that are used, and no flag in the text is forgotten.
  claim if result is :usable(used, has_flags) {
    low == used.band.low
      and high == used.band.high
      and reading is :readable(whole)
      and identical(whole.channels[channel], used.response)
      and has_flags == whole.has_flags()
  }

  if text.is_blank() { return :blank }
  match reading {
    :unreadable(problem) => :unusable(:refused(problem))
    :readable(whole) => {
      response = whole.channels.get(channel) else return :unusable(:no_response)
      if find_obstacle(response) is some(obstacle) { return :unusable(obstacle) }
      (some(from), some(to)) = (low, high) else return :unusable(:bad_band)
      if not 0.0 < from < to { return :unusable(:bad_band) }
      :usable(Baseline { response, band: Band { low: from, high: to } }, whole.has_flags())
    }
  }
}

// A doubt isn't among these.
spec fn is_fit_to_trust(response: Description) -> Bool {
  response.flags().is_empty()
    and response.unread_lines.is_empty()
    and response.gainless_stages.is_empty()
    and not response.has_mixed_labels
    and wrong_signs(response).is_empty()
    and every check in run_checks(response, none) { check.agrees() }
}

fn find_obstacle(response: Description) -> Obstacle? {
  if not response.flags().is_empty() { return Obstacle.flagged }
  failing = run_checks(response, none).filter(check => not check.agrees())
  if not failing.is_empty() { return Obstacle.misscaled(worst_mismatch(failing)) }
  Obstacle.faulty(try find_fault(response))
}
