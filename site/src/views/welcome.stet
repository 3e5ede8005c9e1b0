import extra/code_view
import ../examples { Example }
import ../session

const geophone: Str = embed "../examples/geophone.txt"

// Stands in for the results while there's no response to show.
pub view Welcome() {
  if session.file_entry.reading is :unreadable(problem) {
    <p class="alert danger" role="alert">"Line {problem.line}: {problem.message}"</p>
  } else if not session.file_entry.text.is_blank() {
    <p class="alert warning" role="alert">
      "No poles or zeros were found in this text."
      for i, note in session.file_entry.whole.notes key i { " {note}" }
    </p>
  }
  <section class="card stack">
    <h2>"What you can paste"</h2>
    <p>
      "A SAC poles-and-zeros file, a SEED RESP file or StationXML, with one channel or many. "
      "If all you have is a calibration sheet, type it out like this, and leave out what you don't know."
    </p>
    <code_view.Code
      text={Example.sound.contents()}
      title="A calibration sheet"
      line_numbers={false}
    />
    <p>
      "A geophone's sheet or a field calibration gives a natural frequency and a damping. Type those "
      "in place of the poles, or beside them. You can also write “Natural period: 1 s” or “Damping: 60%”."
    </p>
    <code_view.Code text={geophone} title="A geophone's sheet" line_numbers={false}/>
  </section>
}
