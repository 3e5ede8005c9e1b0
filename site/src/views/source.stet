// Where the file comes in.
import icons { Icon }
import uploads
import extra/code_view { CodeField, Mark }
import ../examples { Example }
import ../loading
import ../session

pub view Source() {
  <section class="stack" aria-labelledby="source-title">
    <header>
      <h2 id="source-title">"Response file"</h2>
      <uploads.FileButton class="small" multiple={false} on.files={open_first(value)}>
        <Icon name={icons.folder_open}/>"Open"
      </uploads.FileButton>
      <button class="small" disabled={session.text.is_empty()} on.click={clear()}>
        <Icon name={icons.eraser}/>"Clear"
      </button>
    </header>
    <uploads.DropZone on.files={open_first(value)}><Editor/></uploads.DropZone>
    if session.is_unsaved {
      <p class="warning" role="status">
        "This browser can't keep this text, so copy it before you leave."
      </p>
    }
    <div class="examples" role="group" aria-label="Examples">
      <span class="muted">"Or try a case:"</span>
      for example in Example.all {
        <button
          class="small"
          aria-pressed={session.text == example.contents()}
          on.click={loading.replace_text(example.contents())}
        >
          {example.title}
        </button>
      }
    </div>
  </section>
}

fn open_first(files: [File]) {
  if files.first() is some(file) { loading.open_file(file) }
}

fn clear() {
  loading.replace_text("")
  Window.focus("response-text")
}

view Editor() {
  var draft = session.text

  task follow_session {
    restart on session.text

    @draft = session.text
  }

  <CodeField
    id="response-text"
    aria-label="Response file's text"
    placeholder="Paste a SAC PZ, RESP or StationXML file"
    value={edit @draft}
    marks={whole_lines(@draft, lines_to_mark())}
    on.input={session.set_text(@draft)}
  />
}

fn lines_to_mark() -> List<Int> {
  if session.reading is :unreadable(problem) { return [problem.line] }
  (session.bend?.roots else session.flagged_roots).filter_map(root => root.line)
}

fn whole_lines(text: Str, numbers: [Int]) -> List<Mark> {
  lines = text.lines()
  numbers.filter_map(line => Mark { line, start: 0, end: (try lines.get(line - 1)).size })
}
