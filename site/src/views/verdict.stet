// The answer in brief. Flags are here, and not under a tab, so that nothing can hide them.
import ../figures
import ../rules/checks { Check }
import ../rules/description { Description }
import ../rules/flags { Flag }
import ../rules/sensor
import ../session
import ../wording/findings
import ../wording/slips

pub view Verdict(file: Description) {
  live headline = judge(session.results, session.flagged)

  <section class="verdict tone-{@headline.tone.name}" aria-label="Verdict">
    <h2 aria-live="polite">{@headline.text}</h2>
    if not session.flagged.is_empty() {
      <Flags file={file}/>
    } else if session.diagnosis.suggested.first() is some(best) {
      summary = slips.summarize(best)
      <p class="lead">
        "Best guess: "
        <strong>{summary.title}</strong>
        " Mending that would leave a mismatch of {summary.leftover}."
      </p>
    }
    <p class="portrait muted">"As written, it's {slips.portrait(file)}."</p>
    for i, note in file.notes + sign_notes(file) key i { <p class="note">{note}</p> }
  </section>
}

type Tone = good | bad | unsure

data Headline { tone: Tone, text: Text }

fn judge(results: [Check], flags: [Flag]) -> Headline {
  failing = results.filter(check => not check.agrees())
  worst = figures.mismatch(checks.worst_mismatch(failing))
  if not flags.is_empty() {
    Headline { tone: :bad, text: "These poles and zeros can't be a real sensor's." }
  } else if failing.any(check => check.subject == :motion) {
    Headline { tone: :bad, text: "This response is tilted, and off by {worst}." }
  } else if failing.any(check => check.subject != :amplitude) {
    Headline { tone: :bad, text: "This response is off by {worst}." }
  } else if not failing.is_empty() {
    Headline { tone: :bad, text: "This response and your recordings differ by {worst}." }
  } else if results.any(check => check.subject is :total(_)) {
    Headline { tone: :good, text: "This response agrees with itself." }
  } else {
    Headline { tone: :unsure, text: "There's too little in this file to check its scaling." }
  }
}

view Flags(file: Description) {
  <ul class="flags">
    for i, flag in session.flagged key i {
      <li>
        <span class="badge danger">{findings.flag_title(flag)}</span>
        " {findings.flag_detail(file, flag)}"
      </li>
    }
  </ul>
}

fn sign_notes(file: Description) -> List<Text> {
  var notes = List<Text>()
  for check in session.results {
    if check.has_wrong_sign() and check.subject is :total(total) and total != :factor {
      notes.push("The sign of {total.phrase} doesn't match that of its parts.")
    }
  }

  if sensor.is_inverted(file.transfer()) {
    notes.push("The polarity is reversed: in the passband, the output falls as the ground rises.")
  }

  notes
}
