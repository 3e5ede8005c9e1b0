import icons { Icon }
import ./rules/description { Description }
import ./session
import ./views/chart { Chart }
import ./views/checklist { Checklist }
import ./views/source { Source }
import ./views/suggestions { Suggestions }
import ./views/verdict { Verdict }
import ./views/welcome { Welcome }

view Page() {
  <div class="page">
    <header class="masthead">
      <Icon name={icons.activity}/>
      <h1>"Seismometer Response Reader"</h1>
      <p class="muted">
        "Amplitudes look wrong? Paste the poles and zeros. Nothing leaves this device."
      </p>
    </header>
    <main>
      <div class="inputs stack"><Source/></div>
      <div class="results stack">
        if session.file is some(file) { <Results file={file}/> } else { <Welcome/> }
      </div>
    </main>
  </div>
}

view Results(file: Description) {
  <Verdict file={file}/>
  <Chart file={file}/>
  <div class="columns"><Suggestions file={file}/><Checklist file={file}/></div>
}
