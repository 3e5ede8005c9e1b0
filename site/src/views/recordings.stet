import math
import ../figures
import ../observation { ObservationForm }
import ../plot { Point }
import ../rules/description { Description }
import ../rules/distortion { Distortion }
import ../rules/transfer { Transfer }
import ../session

table Wave | title: Str            | hertz: F64 | drawn_cycles: F64 {
  surface  | "Distant earthquake"  | 0.05       | 4.0
  body     | "Regional earthquake" | 1.0        | 9.0
  volcanic | "Volcanic earthquake" | 5.0        | 16.0
}

pub view Recordings(file: Description) {
  <section class="recordings stack" aria-labelledby="recordings-title">
    <h2 id="recordings-title">"Your recordings"</h2>
    <ObservationForm file={file}/>
    if session.trial is some(trial) {
      <Traces
        premise="the explanation that you're trying"
        written={file.transfer()}
        real={trial.corrected.transfer()}
      />
    } else if session.is_unlike_reference
        and session.baseline is some(baseline)
        and baseline.gives_heights(file) {
      <Traces premise="the reference" written={file.transfer()} real={baseline.curve_for(file)}/>
    }
  </section>
}

view Traces(premise: Str, written: Transfer, real: Transfer) {
  <div class="card stack">
    <p>
      "If {premise} is right, the "
      <strong class="real">"thick line"</strong>
      " is how the ground moves, and the thin one is what the file makes of it."
    </p>
    for wave in Wave.all {
      <Trace wave={wave} error={distortion.distortion(written, real, wave.hertz)}/>
    }
  </div>
}

view Trace(wave: Wave, error: Distortion) {
  live tallest = max(1.0, error.ratio)

  <figure class="trace">
    <figcaption>
      <span class="muted">"{wave.title}, {figures.hertz(wave.hertz)}"</span>
      <strong>{size_phrase(error.ratio)}</strong>
      <span class="magnitude">"Magnitude {figures.signed(error.magnitude_error(), 2)}"</span>
    </figcaption>
    <svg viewBox="0 0 100 100" preserveAspectRatio="none" aria-hidden="true">
      <path class="real" d={wavelet(wave, 1.0 / @tallest, 0.0)}/>
      <path class="seen" d={wavelet(wave, error.ratio / @tallest, error.phase)}/>
    </svg>
  </figure>
}

fn size_phrase(ratio: F64) -> Text {
  if ratio.is_near(1.0, 0.02) { return "The right size" }
  if ratio > 1.0 {
    "{figures.mismatch(ratio)} too large"
  } else {
    "×{figures.number(1.0 / ratio, digits: 3)} too small"
  }
}

// A burst of one frequency, which is at its tallest in the middle.
fn wavelet(wave: Wave, height: F64, degrees: F64) -> Text {
  points = List.filled_by(251, i => {
    time = F64(i - 125) / 250.0
    swing = (math.tau * wave.drawn_cycles * time + degrees.to_radians()).cos()
    Point { x: 50.0 + 100.0 * time, y: 50.0 - 45.0 * height * (-20.0 * time * time).exp() * swing }
  })

  plot.path(points)
}
