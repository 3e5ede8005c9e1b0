import browser
import icons { Icon }
import extra/code_view
import ../rules/description { Description }
import ../rules/transfer { Motion }
import ../sac_writer
import ../session
import ../wording/remarks { remarks_on }
import ../wording/stories

pub view Converter(file: Description) {
  var motion = Motion.displacement
  live source = session.trial?.corrected else file
  live lines = remarks_on(file, session.results, session.trial, session.reference)
  live text = sac_writer.write(@source, @motion, @lines)

  <div class="columns converter">
    <section class="stack">
      <h2>"Write it out as SAC poles and zeros"</h2>
      <p class="remarks">{@lines.join(" ")}</p>
      <label>
        "Ground motion"
        <select value={edit @motion}>
          for choice in Motion.all { <option value={choice.name}>{choice.title}</option> }
        </select>
      </label>
      <p class="conversion muted">
        "{stories.conversion(@source.transfer(), @motion)} Most programs expect a SAC file to be for displacement."
      </p>
      <div>
        <button class="primary" on.click={download(@source, @motion, @lines)}>
          <Icon name={icons.download}/>"Download"
        </button>
      </div>
    </section>
    <code_view.Code text={@text} title="{@motion.name}.sacpz" line_numbers={false} wrap={true}/>
  </div>
}

pub fn download(source: Description, motion: Motion, lines: [Text]) {
  claim before Files.download(saved) {
    any Files.from_bytes(_, _, _) returned made { identical(made, saved) }
  }

  claim before Files.from_bytes(_, _, bytes) {
    bytes == sac_writer.write(source, motion, lines).bytes
  }

  text = sac_writer.write(source, motion, lines)
  Files.download(Files.from_bytes("{motion.name}.sacpz", "application/octet-stream", text.bytes))
}
