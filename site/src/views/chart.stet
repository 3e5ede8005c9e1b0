// The sensitivity curve, with its phase below. The lines are SVG that stretches to any size, and
// the words are HTML laid over it, so that they don't stretch too.
import ../figures
import ../plot { Frame }
import ../rules/description { Description }
import ../rules/transfer { Motion, Transfer }
import ../session
import ../wording/stories
import ./pins { PinsOnCurve }
import ./readout { Readout }

const phase_ticks = [-180.0, 0.0, 180.0]

pub view Chart(file: Description) {
  var probe: F64? = 1.0
  live written = file.transfer().converted(session.motion)
  live corrected = session.trial?.corrected.transfer().converted(session.motion)

  // If it has only a shape to give, it meets the curve that's being tried.
  live reference =
    session.baseline?.curve_for(session.trial?.corrected else file).converted(session.motion)
  live frame = Frame.around([some(@written), @corrected, @reference].filter_map(curve => curve))

  <section class="card chart" aria-labelledby="chart-title">
    <header>
      <h2 id="chart-title">
        "Sensitivity " <small class="muted">{unit_of(file, session.motion)}</small>
      </h2>
      <MotionPicker/>
    </header>
    <Readout
      hertz={edit @probe}
      written={@written}
      corrected={@corrected}
      reference={@reference}
      is_rescaled={session.baseline?.gives_heights(file) == false}
    />
    <Amplitude
      probe={edit @probe}
      file={file}
      frame={@frame}
      written={@written}
      corrected={@corrected}
      reference={@reference}
    />
    <Phase frame={@frame} written={@written} corrected={@corrected} reference={@reference}/>
    <p class="axis-title">"Frequency, Hz"</p>
    <Story file={file}/>
  </section>
}

view Amplitude(
  edit probe: F64?,
  file: Description,
  frame: Frame,
  written: Transfer,
  corrected: Transfer?,
  reference: Transfer?,
) {
  live points = frame.amplitudes(written)

  <div
    class="plot amplitude"
    on.pointermove={@probe = frame.frequency_at(100.0 * event.x / event.width)}
  >
    <Paper
      frame={frame}
      label="Sensitivity against frequency"
      rules={frame.up.ticks().map(tick => frame.y(F64(tick)))}
    >
      if session.bend is some(bend) {
        straight = frame.amplitudes(bend.straighten(copy written, file))
        <path class="effect" d={plot.path(straight + @points.reversed())}/>
        <path class="straightened" d={plot.path(straight)}/>
      }
      if corrected is some(curve) {
        <path class="corrected" d={plot.path(frame.amplitudes(curve))}/>
      }
      if reference is some(curve) {
        <path class="reference" d={plot.path(frame.amplitudes(curve))}/>
      }
      <path class="written" d={plot.path(@points)}/>
      if @probe is some(hertz) and hertz > 0.0 {
        <line class="probe" x1={frame.x(hertz)} x2={frame.x(hertz)} y1="0" y2="100"/>
      }
    </Paper>
    for tick in frame.up.ticks() {
      <span class="tick left" style.top="{frame.y(F64(tick))}%">{figures.power_of_ten(tick)}</span>
    }
    <PinsOnCurve frame={frame} curve={written}/>
  </div>
}

view Phase(frame: Frame, written: Transfer, corrected: Transfer?, reference: Transfer?) {
  <div class="plot phase">
    <Paper frame={frame} label="Phase against frequency" rules={[25.0, 50.0, 75.0]}>
      if corrected is some(curve) { <path class="corrected" d={phase_path(frame, curve)}/> }
      if reference is some(curve) { <path class="reference" d={phase_path(frame, curve)}/> }
      <path class="written" d={phase_path(frame, written)}/>
    </Paper>
    <span class="name">"Phase"</span>
    for i, degrees in phase_ticks key i {
      <span class="tick left" style.top="{plot.phase_y(degrees)}%">
        "{figures.number(degrees)}°"
      </span>
    }
    for tick in frame.across.ticks() {
      <span class="tick below" style.left="{frame.across.percent(F64(tick))}%">
        {figures.number(10.0.powi(tick))}
      </span>
    }
  </div>
}

fn phase_path(frame: Frame, curve: Transfer) -> Text {
  plot.path(frame.phases(curve), longest_jump: 50.0)
}

view Story(file: Description) {
  <p class="story" aria-live="polite">
    if session.bend is some(bend) and session.bend_index is some(index) {
      <strong>"{stories.heading(bend)}."</strong>
      " {stories.story(file, session.motion, session.all_bends, index)}"
    } else if not session.all_bends.is_empty() {
      <span class="muted">
        "Square pins are poles, which bend the curve down. Round ones are zeros, which bend it up. Press one to see the curve without it."
      </span>
    }
  </p>
}

fn unit_of(file: Description, motion: Motion) -> Text {
  if file.is_scaled() {
    "{file.output} per {motion.unit}"
  } else {
    "relative, as the file has no gain"
  }
}

view MotionPicker() {
  <div class="segmented" role="group" aria-label="Ground motion to plot">
    for motion in Motion.all {
      <button
        class="small"
        aria-pressed={motion == session.motion}
        on.click={session.choose_motion(motion)}
      >
        {motion.title}
      </button>
    }
  </div>
}

// Logarithmic graph paper, with a level line at each of `rules`.
view Paper(frame: Frame, label: Str, rules: [F64], children: view()) {
  <svg viewBox="0 0 100 100" preserveAspectRatio="none" role="img" aria-label={label}>
    for decade in frame.across.low..frame.across.high {
      for multiple in 1..10 {
        x = frame.x(F64(multiple) * 10.0.powi(decade))
        <line class.minor={multiple > 1} x1={x} x2={x} y1="0" y2="100"/>
      }
    }
    for i, y in rules key i { <line x1="0" x2="100" y1={y} y2={y}/> }
    children()
  </svg>
}
