// The numbered buttons that stand for the bends, on the curve and in the table.
import ../plot { Frame, Point }
import ../rules/bends { Bend }
import ../rules/transfer { Transfer }
import ../session
import ../wording/stories

pub view Pin(bend: Bend, index: Int) {
  <button
    class="plain pin {bend.role.name}"
    class.flagged={session.is_flagged(bend)}
    aria-label="Bend {index + 1}: {stories.heading(bend)}"
    aria-pressed={session.bend_index == index}
    on.click={session.toggle_bend(index)}
  >
    "{index + 1}"
  </button>
}

pub view PinsOnCurve(frame: Frame, curve: Transfer) {
  // The origin is off the left of any logarithmic axis, so its pin goes at the edge.
  live points = session.all_bends.map(
    bend => frame.point(curve, max(bend.frequency, frame.across.value_at(2.0)))
  )
  live drops = stagger(@points)

  for i, bend in session.all_bends key i {
    point = @points[i]
    if not point.is_in_frame() { continue }

    // A stem hangs down if there's room. A rem is at most 6% of the plot's height.
    is_upward = point.y + 6.0 * @drops[i] > 100.0
    <span
      class="stem"
      class.upward={is_upward}
      style.left="{point.x.round_to(2)}%"
      style.top="{point.y.round_to(2)}%"
      style.height="{@drops[i]}rem"
      style.margin-top="{if is_upward { -@drops[i] } else { 0.0 }}rem"
    >
      <Pin bend={bend} index={i}/>
    </span>
  }
}

// Pins that are close together get stems of different lengths, so that each can be pressed.
fn stagger(points: [Point]) -> List<F64> {
  var lengths = List<F64>(), tier = 0
  for i, point in points {
    tier = if i > 0 and point.x - points[i - 1].x < 7.0 { (tier + 1) % 4 } else { 0 }
    lengths.push(2.0 + 1.75 * F64(tier))
  }

  lengths
}
