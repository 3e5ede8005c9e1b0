import extra/code_view
import ../examples { Example }
import ../session

// Stands in for the results while there's no response to show.
pub view Welcome() {
  if session.reading is :unreadable(problem) {
    <p class="alert danger" role="alert">"Line {problem.line}: {problem.message}"</p>
  } else if not session.text.is_blank() {
    <p class="alert warning" role="alert">"No poles or zeros were found in this text."</p>
  }
  <section class="card stack">
    <h2>"What you can paste"</h2>
    <p>
      "A SAC poles-and-zeros file, a SEED RESP file or StationXML, with one channel or many. "
      "If all you have is a calibration sheet, type it out like this, and leave out what you don't know."
    </p>
    <code_view.Code
      text={Example.sound.contents()}
      title="A calibration sheet"
      line_numbers={false}
    />
  </section>
}
