import ../rules/description { Description }
import ../rules/explanations { Explanation }
import ../session
import ../wording/slips

pub view Suggestions(file: Description) {
  live suggested = session.diagnosis.suggested

  <section class="stack" aria-labelledby="suggestions-title">
    <h2 id="suggestions-title">"What could explain it"</h2>
    if session.is_consistent and session.baseline?.gives_heights(file) == true {
      <p class="muted">"There's no mismatch in the scaling to explain."</p>
    } else if session.is_consistent {
      <p class="muted">
        "There's no mismatch in the scaling to explain. A file can agree with itself and still be "
        "for the old sensor, or for another setting of the digitizer, so compare it with the calibration sheets."
      </p>
    } else if @suggested.is_empty() {
      <p class="muted">
        "None of the usual slips helps. Look for a mistyped number, or one that's left over from the old sensor."
      </p>
    } else if @suggested.all(it => it.causes.size > 1) {
      <p class="muted">
        "No one slip fits, but two together do. A pair can fit by chance, so confirm both."
      </p>
    } else if @suggested.count(it => it.fits()) > 1 {
      <p class="muted">
        "More than one fits. The sensor's calibration sheet will tell them apart."
      </p>
    }
    for i, explanation in @suggested key i { <Suggestion file={file} explanation={explanation}/> }
    if not session.diagnosis.rejected.is_empty() {
      <Rejected explanations={session.diagnosis.rejected}/>
    }
  </section>
}

view Suggestion(file: Description, explanation: Explanation) {
  live summary = slips.summarize(explanation)
  live is_tried = session.trial?.causes == explanation.causes

  <article class="card suggestion" class.tried={@is_tried}>
    <h3>{@summary.title}</h3>
    <p>{slips.instructions(file, explanation)}</p>
    <p class="muted">"It would then be {slips.portrait(explanation.corrected)}."</p>
    <footer>
      <span class="badge" class.success={explanation.fits()} class.warning={not explanation.fits()}>
        "Mismatch left: {@summary.leftover}"
      </span>
      <label>
        <input
          type="checkbox"
          role="switch"
          checked={@is_tried}
          on.change={session.try_out(if checked { explanation.causes } else { [] })}
        />
        "Try it"
      </label>
    </footer>
    if @summary.guess is some(guess) { <p class="guess">{guess}</p> }
  </article>
}

view Rejected(explanations: [Explanation]) {
  <details>
    <summary>"Other slips that were tried ({explanations.size})"</summary>
    <ul class="rejected">
      for i, explanation in explanations key i {
        summary = slips.summarize(explanation)
        <li>
          "{summary.title} "
          <span class="muted">"Leaves {summary.leftover}"</span>
          if summary.guess is some(guess) { <small class="muted">" {guess}"</small> }
        </li>
      }
    </ul>
  </details>
}
