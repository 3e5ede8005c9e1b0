// Where the file and the reference come in.
import icons { Icon }
import uploads
import extra/code_view { CodeField, Mark }
import ../examples { Example }
import ../loading
import ../saving { TextBox }
import ../session
import ./channel_picker { ReferenceChannelPicker }

pub view Source() {
  <section class="source stack" aria-labelledby="source-title">
    <header>
      <h2 id="source-title">"Response file"</h2>
      <uploads.FileButton class="small" multiple={false} on.files={open_first(:file, value)}>
        <Icon name={icons.folder_open}/>"Open"
      </uploads.FileButton>
      <button class="small" disabled={session.text.is_empty()} on.click={clear(:file)}>
        <Icon name={icons.eraser}/>"Clear"
      </button>
    </header>
    <uploads.DropZone on.files={open_first(:file, value)}>
      <Editor
        box={:file}
        id="response-text"
        label="Response file's text"
        placeholder="Paste a SAC PZ, RESP or StationXML file"
      />
    </uploads.DropZone>
    if session.is_unsaved { <UnsavedWarning/> }
    <div class="examples" role="group" aria-label="Examples">
      <span class="muted">"Or try a case:"</span>
      for example in Example.all {
        <button
          class="small"
          aria-pressed={session.text == example.contents()}
          on.click={loading.replace_text(:file, example.contents())}
        >
          {example.title}
        </button>
      }
    </div>
  </section>
}

pub view ReferenceSource() {
  <section class="reference stack" aria-labelledby="reference-title">
    <header>
      <h2 id="reference-title">"Reference " <small class="muted">"optional"</small></h2>
      <uploads.FileButton
        class="small"
        aria-label="Open a reference"
        multiple={false}
        on.files={open_first(:reference, value)}
      >
        <Icon name={icons.folder_open}/>"Open"
      </uploads.FileButton>
      <button
        class="small"
        aria-label="Clear the reference"
        disabled={session.reference_text.is_empty()}
        on.click={clear(:reference)}
      >
        <Icon name={icons.eraser}/>"Clear"
      </button>
    </header>
    <uploads.DropZone on.files={open_first(:reference, value)}>
      <Editor
        box={:reference}
        id="reference-text"
        label="Reference's text"
        placeholder="Paste a response that you trust"
      />
    </uploads.DropZone>
    if session.is_reference_unsaved { <UnsavedWarning/> }
    if session.reference_whole.channels.size > 1 { <ReferenceChannelPicker/> }
    <BandForm/>
  </section>
}

view BandForm() {
  var low = session.band_low
  var high = session.band_high

  <div class="band" role="group" aria-label="Band" on.input={session.set_band(@low, @high)}>
    <span>"Compare from"</span>
    <input aria-label="Band's lowest frequency" inputmode="decimal" value={edit @low}/>
    <span>"to"</span>
    <input aria-label="Band's highest frequency" inputmode="decimal" value={edit @high}/>
    <span>"Hz"</span>
  </div>
}

view UnsavedWarning() {
  <p class="warning" role="status">
    "This browser can't keep this text, so copy it before you leave."
  </p>
}

fn open_first(box: TextBox, files: [File]) {
  if files.first() is some(file) { loading.open_file(box, file) }
}

fn clear(box: TextBox) {
  loading.replace_text(box, "")
  Window.focus(if box == :file { "response-text" } else { "reference-text" })
}

view Editor(box: TextBox, id: HtmlName, label: Str, placeholder: Str) {
  var draft = session.text_in(box)
  live text = session.text_in(box)

  task follow_session {
    restart on @text

    @draft = @text
  }

  <CodeField
    id={id}
    aria-label={label}
    placeholder={placeholder}
    value={edit @draft}
    marks={whole_lines(
      @draft,
      if box == :file { lines_to_mark() } else { reference_lines_to_mark() },
    )}
    on.input={session.set_text(box, @draft)}
  />
}

fn lines_to_mark() -> List<Int> {
  if session.reading is :unreadable(problem) { return [problem.line] }
  (session.bend?.roots else session.flagged_roots).filter_map(root => root.line)
}

fn reference_lines_to_mark() -> List<Int> {
  if session.reference_reading is :unreadable(problem) { return [problem.line] }
  channel = session.reference_channel else return []
  channel.flags().filter_map(flag => channel.flagged_root(flag).line)
}

fn whole_lines(text: Str, numbers: [Int]) -> List<Mark> {
  lines = text.lines()
  numbers.filter_map(line => Mark { line, start: 0, end: (try lines.get(line - 1)).size })
}
