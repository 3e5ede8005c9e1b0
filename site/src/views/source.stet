// Where the file comes in.
import extra/code_view { CodeField, Mark }
import ../examples { Example }
import ../session

pub view Source() {
  <section class="stack" aria-labelledby="source-title">
    <h2 id="source-title">"Response file"</h2>
    <Editor/>
    <div class="examples" role="group" aria-label="Examples">
      <span class="muted">"Or try a case:"</span>
      for example in Example.all {
        <button
          class="small"
          aria-pressed={session.text == example.contents()}
          on.click={session.load(example.contents())}
        >
          {example.title}
        </button>
      }
    </div>
  </section>
}

view Editor() {
  var draft = session.text

  task follow_session {
    restart on session.text

    @draft = session.text
  }

  <CodeField
    aria-label="Response file's text"
    placeholder="Paste a SAC PZ, RESP or StationXML file"
    value={edit @draft}
    marks={whole_lines(@draft, lines_to_mark())}
    on.input={session.set_text(@draft)}
  />
}

fn lines_to_mark() -> List<Int> {
  if session.reading is :unreadable(problem) { return [problem.line] }
  (session.bend?.roots else session.flagged_roots).filter_map(root => root.line)
}

fn whole_lines(text: Str, numbers: [Int]) -> List<Mark> {
  lines = text.lines()
  numbers.filter_map(line => Mark { line, start: 0, end: (try lines.get(line - 1)).size })
}
