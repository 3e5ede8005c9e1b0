// The sensitivity curve, with its phase below. The lines are SVG that stretches to any size, and
// the words are HTML laid over it, so that they don't stretch too.
import ../figures
import ../plot { Frame }
import ../rules/description { Description }
import ../rules/transfer { Motion }
import ../session

const phase_ticks = [-180.0, 0.0, 180.0]

pub view Chart(file: Description) {
  live written = file.transfer().converted(session.motion)
  live corrected = session.trial?.corrected.transfer().converted(session.motion)
  live frame = if @corrected is some(other) {
    Frame.around([@written, other])
  } else {
    Frame.around([@written])
  }

  <section class="card chart" aria-labelledby="chart-title">
    <header>
      <h2 id="chart-title">
        "Sensitivity " <small class="muted">{unit_of(file, session.motion)}</small>
      </h2>
      <MotionPicker/>
    </header>
    <div class="plot amplitude">
      <Paper
        frame={@frame}
        label="Sensitivity against frequency"
        rules={@frame.up.ticks().map(tick => @frame.y(F64(tick)))}
      >
        if @corrected is some(curve) {
          <path class="corrected" d={plot.path(@frame.amplitudes(curve))}/>
        }
        <path class="written" d={plot.path(@frame.amplitudes(@written))}/>
      </Paper>
      for tick in @frame.up.ticks() {
        <span class="tick left" style.top="{@frame.y(F64(tick))}%">
          {figures.power_of_ten(tick)}
        </span>
      }
    </div>
    <div class="plot phase">
      <Paper frame={@frame} label="Phase against frequency" rules={[25.0, 50.0, 75.0]}>
        if @corrected is some(curve) {
          <path class="corrected" d={plot.path(@frame.phases(curve), longest_jump: 50.0)}/>
        }
        <path class="written" d={plot.path(@frame.phases(@written), longest_jump: 50.0)}/>
      </Paper>
      <span class="name">"Phase"</span>
      for i, degrees in phase_ticks key i {
        <span class="tick left" style.top="{plot.phase_y(degrees)}%">
          "{figures.number(degrees)}°"
        </span>
      }
      for tick in @frame.across.ticks() {
        <span class="tick below" style.left="{@frame.across.percent(F64(tick))}%">
          {figures.number(10.0.powi(tick))}
        </span>
      }
    </div>
    <p class="axis-title">"Frequency, Hz"</p>
  </section>
}

fn unit_of(file: Description, motion: Motion) -> Text {
  if file.is_scaled() {
    "{file.output} per {motion.unit}"
  } else {
    "relative, as the file has no gain"
  }
}

view MotionPicker() {
  <div class="segmented" role="group" aria-label="Ground motion to plot">
    for motion in Motion.all {
      <button
        class="small"
        aria-pressed={motion == session.motion}
        on.click={session.choose_motion(motion)}
      >
        {motion.title}
      </button>
    }
  </div>
}

// Logarithmic graph paper, with a level line at each of `rules`.
view Paper(frame: Frame, label: Str, rules: [F64], children: view()) {
  <svg viewBox="0 0 100 100" preserveAspectRatio="none" role="img" aria-label={label}>
    for decade in frame.across.low..frame.across.high {
      for multiple in 1..10 {
        x = frame.x(F64(multiple) * 10.0.powi(decade))
        <line class.minor={multiple > 1} x1={x} x2={x} y1="0" y2="100"/>
      }
    }
    for i, y in rules key i { <line x1="0" x2="100" y1={y} y2={y}/> }
    children()
  </svg>
}
