// Cycles drawn as rings of beads, which read clockwise from the top.
import math
import ../rules/cycles { Cycle }
import ../rules/notation

const bead_radius = 12.0

// An arrow stops this far from the middle of a bead, measured along the ring.
const arrow_gap = 15.0

pub view Rings(written: List<Cycle>) {
  <div class="rings">
    for at, cycle in written key at { <Ring cycle={cycle}/> }
  </div>
}

view Ring(cycle: Cycle) {
  count = F64(cycle.points.size)
  radius = max(25.0, 7.5 * count)
  reach = radius + bead_radius + 2.0
  step = math.tau / count

  <svg
    viewBox="{-reach} {-reach} {2.0 * reach} {2.0 * reach}"
    width={2.2 * reach}
    role="img"
    aria-label="The ring {notation.write_cycle(cycle)}"
  >
    for at, point in cycle.points key at {
      angle = step * F64(at)
      (x, y) = on_ring(radius, angle)
      <g class="point-{point}">
        <Arrow
          radius={radius}
          from={angle + arrow_gap / radius}
          to={angle + step - arrow_gap / radius}
        />
        <circle cx={x} cy={y} r={bead_radius}/>
        <text x={x} y={y}>"{point}"</text>
      </g>
    }
  </svg>
}

// A clockwise arrow along the ring, between two angles.
view Arrow(radius: F64, from: F64, to: F64) {
  (start, tip) = (on_ring(radius, from), on_ring(radius, to))
  barb_angle = to - 5.0 / radius
  (outer, inner) = (on_ring(radius + 3.5, barb_angle), on_ring(radius - 3.5, barb_angle))
  is_long = if to - from > math.pi { 1 } else { 0 }

  <path class="arc" d="M {start.0} {start.1} A {radius} {radius} 0 {is_long} 1 {tip.0} {tip.1}"/>
  <path d="M {outer.0} {outer.1} L {tip.0} {tip.1} L {inner.0} {inner.1}"/>
}

// Angles run clockwise from the top. Rounding keeps the markup short.
fn on_ring(radius: F64, angle: F64) -> (F64, F64) {
  ((radius * angle.sin() * 10.0).round() / 10.0, (radius * -angle.cos() * 10.0).round() / 10.0)
}

test "a quarter turn from the top is on the right" {
  expect on_ring(10.0, 0.0) == (0.0, -10.0) and on_ring(10.0, math.tau / 4.0) == (10.0, 0.0)
}
