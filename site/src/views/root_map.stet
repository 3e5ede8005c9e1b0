// The complex plane. Distance from the middle is logarithmic, since the roots span many decades,
// and angles are true, so a pair is still a mirror image and the unstable half is still the right.
import ../plot { Axis, Point }
import ../rules/bends { Role }
import ../rules/complex { Complex }
import ../session

const inner_radius = 14.0
const outer_radius = 104.0

pub view RootMap() {
  live axis = Axis.around(session.all_bends.map(bend => bend.at().length().log10()), 0.1)

  <figure>
    <svg
      class="root-map"
      viewBox="-110 -110 220 220"
      role="img"
      aria-label="The poles and zeros in the complex plane"
    >
      <path class="unstable" d="M0,{-outer_radius} A1,1 0 0 1 0,{outer_radius}"/>
      for tick in @axis.ticks() { <circle class="ring" r={radius(@axis, F64(tick))}/> }
      <path class="ring" d="M{-outer_radius},0 H{outer_radius} M0,{-outer_radius} V{outer_radius}"/>
      <text x="50" y="-42">"No pole"</text>
      <text x="50" y="-30">"belongs here"</text>
      for i, bend in session.all_bends key i {
        <g
          class="root"
          role="presentation"
          class.picked={session.bend_index == i}
          class.flagged={session.is_flagged(bend)}
          on.click={session.toggle_bend(i)}
        >
          for j, root in bend.roots key j { <Symbol role={bend.role} at={place(@axis, root.at)}/> }
        </g>
      }
    </svg>
    <figcaption class="muted">
      "× is a pole and ○ a zero. Higher frequencies are further out, and the top half should mirror the bottom."
    </figcaption>
  </figure>
}

view Symbol(role: Role, at: Point) {
  <g transform="translate({at.x.round_to(1)} {at.y.round_to(1)})">
    <circle class="target" r="7"/>
    if role == :pole { <path d="M-3.5,-3.5 l7,7 m0,-7 l-7,7"/> } else { <circle r="4"/> }
  </g>
}

fn radius(axis: Axis, level: F64) -> F64 {
  inner_radius + (outer_radius - inner_radius) * axis.percent(level) / 100.0
}

fn place(axis: Axis, root: Complex) -> Point {
  if root.is_origin() { return Point { x: 0.0, y: 0.0 } }
  distance = radius(axis, root.length().log10())
  Point { x: distance * root.angle().cos(), y: -distance * root.angle().sin() }
}
