// The answer in brief. Flags are here, and not under a tab, so that nothing can hide them.
import ../observation
import ../rules/checks
import ../rules/description { Description }
import ../rules/doubts
import ../rules/judgment
import ../rules/sensor
import ../session
import ../wording/findings
import ../wording/headlines
import ../wording/slips

pub view Verdict(file: Description) {
  live judged =
    judgment.judge(file, session.whole, observation.measurement(file), reference: session.reference)

  <section class="verdict tone-{headlines.tone(@judged).name}" aria-label="Verdict">
    <h2 aria-live="polite">{headlines.headline(@judged)}</h2>
    if not session.flagged.is_empty() {
      <Flags file={file}/>
    } else if session.diagnosis.suggested.first() is some(best) {
      summary = slips.summarize(best)
      <p class="lead">
        "Best guess: "
        <strong>{summary.title}</strong>
        " Mending that would leave a mismatch of {summary.leftover}."
        if summary.guess is some(guess) { " {guess}" }
      </p>
    }
    if session.trial is none and not session.diagnosis.suggested.is_empty() {
      <p class="how-to-try">
        "The chart and the download show the file as pasted. To try an explanation, switch on its “Try it”, under Diagnosis."
      </p>
    }
    <UnplottedFlags/>
    if @judged is :partly_read(_) {
      <p class="lead">"If it does, write it as “Pole: -1.5 + 2j”. If not, put a # before it."</p>
    }
    for i, doubt in doubts.find_doubts(file) key i {
      <p class={if @judged == :doubted(doubt) { "lead" } else { "note" }}>
        {findings.doubt_detail(file, doubt)}
        if doubt is :guessed_frequency(it) { " {findings.how_to_settle(file, it)}" }
      </p>
    }
    <p class="portrait muted">"As written, it's {slips.portrait(file)}."</p>
    for i, note in file.notes + sign_notes(file) key i { <p class="note">{note}</p> }
  </section>
}

view Flags(file: Description) {
  <ul class="flags">
    for i, flag in session.flagged key i {
      <li>
        <span class="badge danger">{findings.flag_title(flag)}</span>
        " {findings.flag_detail(file, flag)}"
      </li>
    }
  </ul>
}

// A network's file can repeat one bad filter for every channel.
const most_unplotted_flags = 12

view UnplottedFlags() {
  live found = session.whole.unplotted.flat_map(stage => stage.flags().map(flag => {
    (findings.flag_title(flag), findings.unplotted_detail(stage, flag))
  }))

  if @found.is_empty() { return }
  <ul class="flags">
    for i, (title, detail) in @found[..min(@found.size, most_unplotted_flags)] key i {
      <li><span class="badge danger">{title}</span>" {detail}"</li>
    }
    if @found.size > most_unplotted_flags {
      <li>"And {@found.size - most_unplotted_flags} more."</li>
    }
  </ul>
}

fn sign_notes(file: Description) -> List<Text> {
  var notes = checks.wrong_signs(file)
    .map(total => "The sign of {total.phrase} doesn't match that of its parts.")

  if sensor.is_inverted(file.transfer()) {
    notes.push("The polarity is reversed: in the passband, the output falls as the ground rises.")
  }

  notes
}
