// The answer in brief. Flags are here, and not under a tab, so that nothing can hide them.
import ../figures
import ../rules/checks
import ../rules/description { Description }
import ../rules/sensor
import ../session
import ../wording/findings
import ../wording/slips

pub view Verdict(file: Description) {
  live is_faulty = not session.is_consistent or not session.flagged.is_empty()
  live is_scale_checked = session.results.any(check => check.subject != :motion)

  <section
    class="verdict"
    class.bad={@is_faulty}
    class.good={not @is_faulty and @is_scale_checked}
    aria-label="Verdict"
  >
    <h2 aria-live="polite">
      if not session.flagged.is_empty() {
        "These poles and zeros can't be a real sensor's."
      } else if not session.is_consistent {
        "This response is off by {figures.mismatch(checks.worst_mismatch(session.results))}."
      } else if @is_scale_checked {
        "This response agrees with itself."
      } else {
        "There's too little here to check the scaling."
      }
    </h2>
    if not session.flagged.is_empty() {
      <Flags file={file}/>
    } else if session.diagnosis.suggested.first() is some(best) {
      summary = slips.summarize(best)
      <p class="lead">
        "Best guess: "
        <strong>{summary.title}</strong>
        " Mending that would leave a mismatch of {summary.leftover}."
      </p>
    }
    <p class="portrait muted">"As written, it's {slips.portrait(file)}."</p>
    for i, note in file.notes + sign_notes(file) key i { <p class="note">{note}</p> }
  </section>
}

view Flags(file: Description) {
  <ul class="flags">
    for i, flag in session.flagged key i {
      <li>
        <span class="badge danger">{findings.flag_title(flag)}</span>
        " {findings.flag_detail(file, flag)}"
      </li>
    }
  </ul>
}

fn sign_notes(file: Description) -> List<Text> {
  var notes = List<Text>()
  for check in session.results {
    if check.has_wrong_sign() and check.subject is :total(total) and total != :factor {
      notes.push("The sign of {total.phrase} doesn't match that of its parts.")
    }
  }

  if sensor.is_inverted(file.transfer()) {
    notes.push("The polarity is reversed: in the passband, the output falls as the ground rises.")
  }

  notes
}
