// Tries each possible slip on a file, and keeps those that would bring its numbers closer together.
import ./causes { Cause }
import ./checks { Check, Measurement, run_checks, worst_mismatch }
import ./comparison { Baseline }
import ./description { Description }
import ./sensor

// Only this file can make one, so no explanation comes without the mismatch that it would leave.
pub type Explanation {
  pub readonly causes: List<Cause>,
  pub readonly corrected: Description,
  pub readonly checks: List<Check>,
  pub readonly leftover: F64,
}
  // The leftover hides no check, even one that the correction itself has broken.
  claim every check in @checks { check.mismatch() <= @leftover }
  claim @leftover == 1.0 or any check in @checks { check.mismatch() == @leftover }

// `before` is passed in so that it isn't worked out again for each of a thousand pairs.
fn try_out(
  file: Description,
  measurement: Measurement?,
  before: [Check],
  slips: List<Cause>,
  baseline: Baseline? = none,
) -> Explanation {
  claim is_truthful(result, file, measurement, baseline, before)

  corrected = causes.correct(file, slips)
  after = run_checks(corrected, measurement, baseline: baseline)
  results = checks.with_lost_checks(after, before, corrected.tilt() - file.tilt())
  leftover = worst_mismatch(results)
  Explanation { causes: slips, corrected, checks: results, leftover }
}

// All that's promised of an explanation, whether it's suggested or rejected.
spec fn is_truthful(
  explanation: Explanation,
  file: Description,
  measurement: Measurement?,
  baseline: Baseline?,
  before: [Check],
) -> Bool {
  opaque

  is_honest(explanation, file, measurement, baseline, before)
    and hides_nothing(explanation, measurement, baseline, before)
    and counts_reference(explanation, baseline)
}

// Its checks are those of the very file that its causes would give. It has others only if that
// file has lost a check.
spec fn is_honest(
  explanation: Explanation,
  file: Description,
  measurement: Measurement?,
  baseline: Baseline?,
  before: [Check],
) -> Bool {
  after = run_checks(explanation.corrected, measurement, baseline: baseline)
  identical(explanation.corrected, causes.correct(file, explanation.causes))
    and explanation.checks.size == after.size + before.count(was => not was.is_among(after))
    and identical(explanation.checks[..after.size], after)
}

// A mismatch can only be said to shrink if the same check has been made on the corrected file.
spec fn hides_nothing(
  explanation: Explanation,
  measurement: Measurement?,
  baseline: Baseline?,
  before: [Check],
) -> Bool {
  after = run_checks(explanation.corrected, measurement, baseline: baseline)
  every was in before {
    was.is_among(after) or was.mismatch() <= explanation.leftover
  }
}

// No explanation is made to look closer to the reference than its corrected file is.
spec fn counts_reference(explanation: Explanation, baseline: Baseline?) -> Bool {
  if baseline is some(trusted) {
    trusted.compare(explanation.corrected).mismatch <= explanation.leftover
  }
}

spec fn Explanation.is_in(self, explanations: [Explanation]) -> Bool {
  any other in explanations { identical(other, self) }
}

pub fn Explanation.fits(self) -> Bool { @checks.all(check => check.agrees()) }

fn Explanation.has_wrong_label(self) -> Bool { @causes.any(cause => cause.is_wrong_label()) }

// `rejected` has each single slip that was tried and isn't suggested. Both have the best first.
pub data Diagnosis { suggested: List<Explanation> = [], rejected: List<Explanation> = [] }

const most_partial_suggestions = 3

// With more causes than this, there are so many pairs that one would fit by chance.
const most_causes_to_pair = 45

pub fn diagnose(
  file: Description,
  measurement: Measurement?,
  baseline: Baseline? = none,
) -> Diagnosis {
  spec original = run_checks(file, measurement, baseline: baseline)
  claim every it in result.suggested { is_truthful(it, file, measurement, baseline, original) }
  claim every it in result.rejected { is_truthful(it, file, measurement, baseline, original) }

  // Nobody is told to change a file that passes its checks.
  claim if original.all(check => check.agrees()) { result.suggested.is_empty() }

  before = run_checks(file, measurement, baseline: baseline)
  if before.all(check => check.agrees()) { return Diagnosis {} }

  possible = causes.possible_causes(file, baseline: baseline)
  singles = best_first(
    possible.map(cause => try_out(file, measurement, before, [cause], baseline: baseline))
  )
  prove every it in singles { is_truthful(it, file, measurement, baseline, before) }
  doubles = pairs(causes_to_pair(possible, singles))
    .map(slips => try_out(file, measurement, before, slips, baseline: baseline))
  suggested = choose_suggestions(singles, doubles, before)
  rejected = singles.filter(single => suggested.all(other => other.causes != single.causes))
  Diagnosis { suggested, rejected }
}

// Pairs are tried only if no one slip fits. A wrong label is two changes in one, so it doesn't rule
// out the pairs of other slips.
fn causes_to_pair(possible: [Cause], singles: [Explanation]) -> List<Cause> {
  fitting = singles.filter(single => single.fits())
  simple = possible.filter(cause => not cause.is_wrong_label())
  if fitting.any(it => not it.has_wrong_label()) or simple.size > most_causes_to_pair { return [] }
  if fitting.is_empty() { possible } else { simple }
}

// All that fit are suggested, or else a few single slips that help.
fn choose_suggestions(
  singles: [Explanation],
  doubles: [Explanation],
  before: [Check],
) -> List<Explanation> {
  claim every it in result { it.is_in(singles) or it.is_in(doubles) }

  fitting = singles.filter(it => it.fits()) + doubles.filter(it => it.fits())
  if fitting.is_empty() { return partial_suggestions(singles, before) }

  // The singles are in order already.
  if doubles.is_empty() { fitting } else { best_first(fitting) }
}

// A wrong label takes none of the other slips' places.
fn partial_suggestions(singles: [Explanation], before: [Check]) -> List<Explanation> {
  claim every it in result { it.is_in(singles) }

  var found = List<Explanation>()
  for single in singles {
    has_room = found.count(it => not it.has_wrong_label()) < most_partial_suggestions
    if has_room and helps(single.checks, before) { found.push(single) }
  }

  found
}

// Several slips can give the very same mismatch, and then one that leaves a believable sensor is
// the likelier. Differences of under a thousandth are rounding, so they don't change the order.
fn best_first(explanations: [Explanation]) -> List<Explanation> {
  claim every it in result { it.is_in(explanations) }

  ranked = explanations.sorted_by(it => {
    belief = if it.fits() { 1 + believability(it.corrected) } else { 0 }
    (-belief, (it.leftover.ln() * 1000.0).to_int_clamped())
  })

  var ordered = List<Explanation>()
  for it in ranked {
    ordered.insert(ordered.find_where(earlier => it.outranks(earlier)) else ordered.size, it)
  }

  ordered
}

// The numbers can't tell a repeated stage from a gain that a total lacks. Removing the stage comes
// first, since multiplying a total that was right would ruin the download.
fn Explanation.outranks(self, other: Explanation) -> Bool {
  @causes.any(cause => {
    cause is :stage_repeated(repeated)
      and other.causes.any(it => it is :gain_left_out(_, gain) and gain.value == repeated.value)
  }) and @fits()
}

// Makers quote a gain for the motion in which the passband is flat, and build to a few periods.
fn believability(file: Description) -> Int {
  shape = file.shape()
  signs = [sensor.identify(shape)?.slope == 0, sensor.has_usual_period(shape)]
  signs.count(is_there => is_there)
}

// A partial explanation has to mend one check or shrink the worst, and make no other fail worse.
fn helps(after: [Check], before: [Check]) -> Bool {
  failing = after.filter(check => not check.agrees())
  does_no_harm = failing.all(now => before.any(was => {
    was.subject == now.subject
      and not was.agrees()
      and now.mismatch() <= was.mismatch() * description.tolerance
  }))

  mends_one = failing.size < before.count(check => not check.agrees())
  does_no_harm
    and (mends_one or worst_mismatch(after) * description.tolerance < worst_mismatch(before))
}

// Two zeros can be missing, but no other slip is made twice.
fn pairs(possible: [Cause]) -> List<List<Cause>> {
  var found = List<List<Cause>>()
  for i, first in possible {
    if first is :missing_zero | :extra_zero { found.push([first, first]) }
    for second in possible[i + 1..] { found.push([first, second]) }
  }

  found
}
