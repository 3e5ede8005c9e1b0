// The answer in brief. Flags are here, and not under a tab, so that nothing can hide them.
import ../observation
import ../rules/checks
import ../rules/comparison { Baseline }
import ../rules/description { Description }
import ../rules/doubts
import ../rules/judgment { Judgment }
import ../session
import ../wording/comparisons
import ../wording/findings
import ../wording/headlines
import ../wording/slips
import ./flag_list { FlagList }

pub view Verdict(file: Description) {
  live judged = judgment.judge(
    file,
    session.file_entry.whole,
    observation.measurement(file),
    reference: session.reference,
  )

  live unplotted_flags =
    session.file_entry.whole.unplotted.flat_map(stage => findings.unplotted_flags(stage))
  live is_about_reference = headlines.is_about_comparison(@judged)
  live is_unexplained =
    session.is_unlike_reference and not session.diagnosis.suggested.any(it => it.fits())

  <section class="verdict tone-{headlines.tone(@judged).name}" aria-label="Verdict">
    <h2 aria-live="polite">{headlines.headline(@judged)}</h2>
    if session.baseline is some(baseline) {
      if @is_unexplained {
        <p class="lead">{comparisons.another_sensor(file, baseline)}</p>
      }
      if @is_about_reference {
        <Comparison file={file} baseline={baseline} judged={@judged}/>
      }
    }
    if not session.file_entry.flags.is_empty() {
      <FlagList flags={findings.channel_flags(file)} overflow={:listed}/>
    } else if session.diagnosis.suggested.first() is some(best) {
      summary = slips.summarize(best)
      <p class="lead">
        "Best guess: "
        <strong>{summary.title}</strong>
        " Mending that would leave a mismatch of {summary.leftover}."
        if summary.guess is some(guess) { " {guess}" }
      </p>
    }
    if session.trial is none and not session.diagnosis.suggested.is_empty() {
      <p class="how-to-try">
        "The chart and the download show the file as pasted. To try an explanation, switch on its “Try it”, under Diagnosis."
      </p>
    }
    <FlagList flags={@unplotted_flags} overflow={:counted}/>
    if @judged is :faulty(:partly_read(_)) {
      <p class="lead">"If it does, write it as “Pole: -1.5 + 2j”. If not, put a # before it."</p>
    }
    for i, doubt in doubts.find_doubts(file) key i {
      <p class={if @judged == :doubted(doubt) { "lead" } else { "note" }}>
        {findings.doubt_detail(file, doubt)}
        if doubt is :guessed_frequency(it) { " {findings.how_to_settle(file, it)}" }
      </p>
    }
    if not @is_about_reference and session.baseline is some(baseline) {
      <Comparison file={file} baseline={baseline} judged={@judged}/>
    }
    <ReferenceFaults is_leading={@judged == :not_compared}/>
    if not @is_unexplained {
      <p class="portrait muted">"As written, it's {slips.portrait(file)}."</p>
    }
    for i, note in file.notes + sign_notes(file) key i { <p class="note">{note}</p> }
    if session.reference_entry.channel is some(trusted) {
      for i, note in reference_notes(trusted) key i {
        <p class="note">"In the reference: {note}"</p>
      }
    }
  </section>
}

view Comparison(file: Description, baseline: Baseline, judged: Judgment) {
  <p
    class={
      if headlines.is_about_comparison(judged) { "comparison lead" } else { "comparison note" }
    }
  >
    {comparisons.outcome(file, baseline)}
  </p>
  if baseline.phase_fault(file) is some(fault) {
    <p class={if judged is :out_of_phase(_) { "lead" } else { "note" }}>
      {comparisons.phase_detail(fault)}
    </p>
  }
  if not baseline.gives_heights(file) {
    <p class={if judged == :shapes_only { "lead" } else { "note" }}>
      {comparisons.how_to_compare_heights(file, baseline.response)}
    </p>
  }
}

// These are shown even while there's no file.
pub view ReferenceFaults(is_leading: Bool) {
  live whole = session.reference_entry.whole
  live flags = findings.reference_flags(@whole)

  if session.reference is :unusable(obstacle) {
    <p class="obstacle" class.lead={is_leading} class.note={not is_leading}>
      {comparisons.why_not_compared(obstacle)}
      for i, note in @whole.notes key i { " {note}" }
    </p>
  }
  <FlagList flags={@flags} overflow={:behind_button("in the reference")}/>
}

fn reference_notes(trusted: Description) -> List<Text> {
  doubts.find_doubts(trusted).map(doubt => findings.doubt_detail(trusted, doubt)) + trusted.notes
}

fn sign_notes(file: Description) -> List<Text> {
  var notes = checks.wrong_signs(file)
    .map(total => "The sign of {total.phrase} doesn't match that of its parts.")

  if file.is_inverted(file.transfer()) {
    notes.push("The polarity is reversed: in the passband, the output falls as the ground rises.")
  }

  notes
}
