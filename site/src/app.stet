import icons { Icon }
import widgets/tabs
import widgets/toasts
import ./rules/description { Description }
import ./session
import ./views/bend_table { BendTable }
import ./views/channel_picker { ChannelPicker }
import ./views/chart { Chart }
import ./views/checklist { Checklist }
import ./views/converter { Converter }
import ./views/recordings { Recordings }
import ./views/root_map { RootMap }
import ./views/source { ReferenceSource, Source }
import ./views/suggestions { Suggestions }
import ./views/verdict { ReferenceFaults, Verdict }
import ./views/welcome { Welcome }

// So what's proved of the SAC writer holds of every file that the page hands out.
claim never uses Files.download except [converter.download]

view Page() {
  <div class="page">
    <header class="masthead">
      <Icon name={icons.activity}/>
      <h1>"Seismometer Response Reader"</h1>
      <p class="muted">
        "Amplitudes look wrong? Paste the poles and zeros. Nothing leaves this device."
      </p>
    </header>
    <main>
      <Source/>
      <ReferenceSource/>
      <div class="results stack">
        if session.file is some(file) {
          <Results file={file}/>
        } else {
          <Welcome/>
          <ReferenceFaults is_leading={false}/>
        }
      </div>
      if session.file is some(file) { <Recordings file={file}/> }
    </main>
    <toasts.ToastList/>
  </div>
}

table Topic | title: Str {
  diagnosis | "Diagnosis"
  roots     | "Poles and zeros"
  convert   | "Convert"
}

var topic = Topic.diagnosis

view Results(file: Description) {
  <ChannelPicker entry={session.file_entry}/>
  <Verdict file={file}/>
  <Chart file={file}/>
  <tabs.Tabs
    id="topics"
    aria-label="Details"
    items={Topic.all}
    selected={@topic}
    on.select={@topic = value}
  >
    view label(tab) { {tab.title} }
  </tabs.Tabs>
  <tabs.Panel id="topics">
    match @topic {
      :diagnosis => <div class="columns"><Suggestions file={file}/><Checklist file={file}/></div>
      :convert => <Converter file={file}/>
      :roots => <div class="card roots"><BendTable file={file}/><RootMap/></div>
    }
  </tabs.Panel>
}
