// Where the file and the reference come in.
import icons { Icon }
import uploads
import extra/code_view { CodeField, Mark }
import ../entry { entry_in }
import ../examples { Example }
import ../loading
import ../rules/bends { Bend }
import ../saving { TextBox }
import ../session
import ./channel_picker { ChannelPicker }

pub view Source() {
  <section class="source stack" aria-labelledby="source-title">
    <header>
      <h2 id="source-title">"Response file"</h2>
      <Buttons entry={session.file_entry}/>
    </header>
    <Editor
      entry={session.file_entry}
      label="Response file's text"
      placeholder="Paste a SAC PZ, RESP or StationXML file"
      picked={session.bend}
    />
    <div class="examples" role="group" aria-label="Examples">
      <span class="muted">"Or try a case:"</span>
      for example in Example.all {
        <button
          class="small"
          aria-pressed={session.file_entry.text == example.contents()}
          on.click={loading.replace_text(:file, example.contents())}
        >
          {example.title}
        </button>
      }
    </div>
  </section>
}

pub view ReferenceSource() {
  <section class="reference stack" aria-labelledby="reference-title">
    <header>
      <h2 id="reference-title">"Reference " <small class="muted">"optional"</small></h2>
      <Buttons
        entry={session.reference_entry}
        open_label="Open a reference"
        clear_label="Clear the reference"
      />
    </header>
    <Editor
      entry={session.reference_entry}
      label="Reference's text"
      placeholder="Paste a response that you trust"
    />
    <ChannelPicker entry={session.reference_entry}/>
    <BandForm/>
  </section>
}

view BandForm() {
  var low = session.band_low
  var high = session.band_high

  <div class="band" role="group" aria-label="Band" on.input={session.set_band(@low, @high)}>
    <span>"Compare from"</span>
    <input aria-label="Band's lowest frequency" inputmode="decimal" value={edit @low}/>
    <span>"to"</span>
    <input aria-label="Band's highest frequency" inputmode="decimal" value={edit @high}/>
    <span>"Hz"</span>
  </div>
}

// The labels are for a screen reader, to tell one box's buttons from the other's.
view Buttons(entry: entry_in, open_label: Str? = none, clear_label: Str? = none) {
  <uploads.FileButton
    class="small"
    aria-label={open_label}
    multiple={false}
    on.files={open_first(entry.box, value)}
  >
    <Icon name={icons.folder_open}/>"Open"
  </uploads.FileButton>
  <button
    class="small"
    aria-label={clear_label}
    disabled={entry.text.is_empty()}
    on.click={clear(entry.box)}
  >
    <Icon name={icons.eraser}/>"Clear"
  </button>
}

fn open_first(box: TextBox, files: [File]) {
  if files.first() is some(file) { loading.open_file(box, file) }
}

fn clear(box: TextBox) {
  loading.replace_text(box, "")
  Window.focus(field_id(box))
}

table field_id(box: TextBox) -> HtmlName {
  :file      => "response-text"
  :reference => "reference-text"
}

// It marks the line that was refused, or else the lines of the `picked` bend, or else any flags'.
view Editor(entry: entry_in, label: Str, placeholder: Str, picked: Bend? = none) {
  var draft = entry.text
  live text = entry.text

  live marked_lines: List<Int> = if entry.reading is :unreadable(problem) {
    [problem.line]
  } else {
    (picked?.roots else entry.flagged_roots).filter_map(root => root.line)
  }

  task follow_session {
    restart on @text

    @draft = @text
  }

  <uploads.DropZone on.files={open_first(entry.box, value)}>
    <CodeField
      id={field_id(entry.box)}
      aria-label={label}
      placeholder={placeholder}
      value={edit @draft}
      marks={whole_lines(@draft, @marked_lines)}
      on.input={session.set_text(entry.box, @draft)}
    />
  </uploads.DropZone>
  if entry.is_unsaved {
    <p class="warning" role="status">
      "This browser can't keep this text, so copy it before you leave."
    </p>
  }
}

fn whole_lines(text: Str, numbers: [Int]) -> List<Mark> {
  lines = text.lines()
  numbers.filter_map(line => Mark { line, start: 0, end: (try lines.get(line - 1)).size })
}
