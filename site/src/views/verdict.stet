// The answer in brief. Flags are here, and not under a tab, so that nothing can hide them.
import ../rules/description { Description }
import ../session
import ../wording/findings

pub view Verdict(file: Description) {
  <section class="card verdict" aria-label="Verdict">
    if not session.flagged.is_empty() {
      <ul class="flags">
        for i, flag in session.flagged key i {
          <li>
            <span class="badge danger">{findings.flag_title(flag)}</span>
            " {findings.flag_detail(file, flag)}"
          </li>
        }
      </ul>
    }
    for i, note in file.notes key i { <p class="note muted">{note}</p> }
  </section>
}
