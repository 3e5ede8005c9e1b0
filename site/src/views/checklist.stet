import ../figures
import ../observation
import ../rules/checks { Subject }
import ../rules/description { Description }
import ../session
import ../wording/comparisons
import ../wording/findings

pub view Checklist(file: Description) {
  <section class="stack" aria-labelledby="checks-title">
    <h2 id="checks-title">"What was checked"</h2>
    <ul class="checks">
      <Item file={file} subject={:total(:factor)}/>
      if file.constant is not none { <Item file={file} subject={:total(:constant)}/> }
      <Item file={file} subject={:total(:sensitivity)}/>
      <Item file={file} subject={:motion}/>
      if observation.measurement(file) is not none { <Item file={file} subject={:amplitude}/> }
      if session.reference != :blank { <ReferenceItem file={file}/> }
    </ul>
  </section>
}

view ReferenceItem(file: Description) {
  <li>
    <h3>{findings.check_title(:reference)}</h3>
    if session.baseline is some(baseline) {
      (found, fault) = (baseline.compare(file), baseline.phase_fault(file))
      if not found.agrees() {
        <span class="badge danger">"Off by {figures.mismatch(found.mismatch)}"</span>
      } else if fault is not none {
        <span class="badge danger">"Phases differ"</span>
      } else if baseline.gives_heights(file) {
        <span class="badge success">"Agrees"</span>
      } else {
        <span class="badge warning">"Shapes agree"</span>
      }
      <p>
        {comparisons.outcome(file, baseline)}
        if fault is some(it) { " {comparisons.phase_detail(it)}" }
      </p>
    } else if session.reference is :unusable(obstacle) {
      <span class="badge">"Not checked"</span>
      <p>{comparisons.why_not_compared(obstacle)}</p>
    }
  </li>
}

view Item(file: Description, subject: Subject) {
  <li>
    <h3>{findings.check_title(subject)}</h3>
    if session.results.first_where(check => check.subject == subject) is some(check) {
      if check.agrees() and subject is :total(total) and checks.wrong_signs(file).has(total) {
        <span class="badge danger">"Wrong sign"</span>
      } else if check.agrees() {
        <span class="badge success">"Agrees"</span>
      } else {
        place = if subject == :motion { " at 1 Hz" } else { "" }
        <span class="badge danger">"Off by {figures.mismatch(check.mismatch())}{place}"</span>
      }
      <p>{findings.check_detail(file, check)}</p>
    } else {
      <span class="badge">"Not checked"</span>
      <p>{findings.unchecked_detail(file, subject)}</p>
    }
  </li>
}
