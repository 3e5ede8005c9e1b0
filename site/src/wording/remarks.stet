// What a written file says of itself, so that whoever gets it knows how far to trust it.
import ../figures
import ../rules/checks { Check, worst_mismatch }
import ../rules/description { Description }
import ../rules/doubts { find_doubts }
import ../rules/explanations { Explanation }
import ../rules/reference { Reference }
import ./comparisons
import ./findings
import ./slips

const flag_warning = "Some poles or zeros are flagged, and need mending by hand."

const gain_warning =
  "No sensitivity is known, so CONSTANT is only A0. Multiply it by the sensitivity."

const sign_warning = "Its signs disagree, so recordings could come out upside down."
const unread_warning = "Some of the original wasn't understood, so a pole could be missing."

// `results` are the checks of the file as it was, and `trial` is what it's been corrected for.
pub fn remarks_on(
  file: Description,
  results: [Check],
  trial: Explanation?,
  reference: Reference,
) -> List<Text> {
  claim file.flags().is_empty() or result.has(flag_warning)
  claim file.unread_lines.is_empty() or result.has(unread_warning)
  claim checks.wrong_signs(trial?.corrected else file).is_empty() or result.has(sign_warning)
  claim if file.constant is none and file.sensitivity is none and file.gains.is_empty() {
    result.has(gain_warning)
  }

  claim every stage in file.gainless_stages { result.has(findings.gainless_detail(stage)) }
  claim every doubt in find_doubts(trial?.corrected else file) {
    result.has(findings.doubt_detail(trial?.corrected else file, doubt))
  }

  claim if trial is some(tried) {
    result.has("The mismatch left is {figures.mismatch(tried.leftover)}.")
  } else if any check in results { not check.agrees() } {
    result.has("It's still off by {figures.mismatch(worst_mismatch(results))}.")
  }

  // It's the response that's written whose comparison is given, and not the one that was pasted.
  claim if reference is :usable(baseline, _) {
    result.has(comparisons.outcome(trial?.corrected else file, baseline))
      and if baseline.phase_fault(trial?.corrected else file) is some(fault) {
        result.has(comparisons.phase_detail(fault))
      }
  }

  claim if reference is :unusable(obstacle) { result.has(comparisons.why_not_compared(obstacle)) }

  var lines = List<Text>()
  if trial is some(tried) {
    summary = slips.summarize(tried)
    lines = [
      "Corrected for a suggested explanation.",
      summary.title,
      "The mismatch left is {summary.leftover}.",
    ]
  } else {
    lines.push("Nothing has been corrected.")
    if not results.all(check => check.agrees()) {
      lines.push("It's still off by {figures.mismatch(worst_mismatch(results))}.")
    }
  }

  written = trial?.corrected else file
  match reference {
    :blank => {}
    :unusable(obstacle) => lines.push(comparisons.why_not_compared(obstacle))
    :usable(baseline, _) => {
      lines.push(comparisons.outcome(written, baseline))
      if baseline.phase_fault(written) is some(fault) {
        lines.push(comparisons.phase_detail(fault))
      }
    }
  }

  lines.append(find_doubts(written).map(doubt => findings.doubt_detail(written, doubt)))
  if not file.flags().is_empty() { lines.push(flag_warning) }
  if not file.unread_lines.is_empty() { lines.push(unread_warning) }
  lines.append(file.gainless_stages.map(findings.gainless_detail))
  if not file.is_scaled() { lines.push(gain_warning) }
  if not checks.wrong_signs(written).is_empty() { lines.push(sign_warning) }
  lines
}
