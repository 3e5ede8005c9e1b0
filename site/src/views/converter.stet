import browser
import icons { Icon }
import extra/code_view
import ../figures
import ../rules/checks
import ../rules/description { Description }
import ../rules/transfer { Motion }
import ../sac_writer
import ../session
import ../wording/slips
import ../wording/stories

pub view Converter(file: Description) {
  var motion = Motion.displacement
  live source = session.trial?.corrected else file
  live text = sac_writer.write(@source, @motion, remarks())

  <div class="columns converter">
    <section class="stack">
      <h2>"Write it out as SAC poles and zeros"</h2>
      <p class="remarks">{remarks().join(" ")}</p>
      <label>
        "Ground motion"
        <select value={edit @motion}>
          for choice in Motion.all { <option value={choice.name}>{choice.title}</option> }
        </select>
      </label>
      <p class="conversion muted">
        "{stories.conversion(@source.motion, @motion)} Most programs expect a SAC file to be for displacement."
      </p>
      <div>
        <button class="primary" on.click={download(@source, @motion, remarks())}>
          <Icon name={icons.download}/>"Download"
        </button>
      </div>
    </section>
    <code_view.Code text={@text} title="{@motion.name}.sacpz" line_numbers={false} wrap={true}/>
  </div>
}

pub fn download(source: Description, motion: Motion, lines: [Text]) {
  claim before Files.download(saved) {
    any Files.from_bytes(_, _, _) returned made { identical(made, saved) }
  }

  claim before Files.from_bytes(_, _, bytes) {
    bytes == sac_writer.write(source, motion, lines).bytes
  }

  text = sac_writer.write(source, motion, lines)
  Files.download(Files.from_bytes("{motion.name}.sacpz", "application/octet-stream", text.bytes))
}

// These go in the file too, so that whoever gets it knows how far to trust it.
fn remarks() -> List<Text> {
  var lines = List<Text>()
  if session.trial is some(trial) {
    summary = slips.summarize(trial)
    lines = [
      "Corrected for a suggested explanation.",
      summary.title,
      "The mismatch left is {summary.leftover}.",
    ]
  } else {
    lines.push("Nothing has been corrected.")
    if not session.is_consistent {
      lines.push("It's still off by {figures.mismatch(checks.worst_mismatch(session.results))}.")
    }
  }

  if not session.flagged.is_empty() {
    lines.push("Some poles or zeros are flagged, and need mending by hand.")
  }

  lines
}
