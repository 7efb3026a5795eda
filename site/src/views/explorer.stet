// A string diagram in which any number can be picked, to follow its string.
import ../rules/direction { Direction }
import ../rules/layering { Layer }
import ../rules/permutation { Point }
import ../rules/wording
import ./diagram { Diagram, Lit }

pub view Explorer(layers: List<Layer>, rows: List<Point>, direction: Direction) {
  var followed: Point? = none
  live lit = @followed.map(start => Lit { start, layers_walked: layers.size })

  <figure>
    <Diagram layers={layers} rows={rows} direction={direction} lit={@lit}>
      view bead(column, point) {
        start = layering.combined(layers[..column]).source(point)
        is_followed = @followed == start
        if column == 0 {
          <button
            class="plain bead point-{start}"
            class.filled={is_followed}
            aria-label="Follow {start}"
            aria-pressed={is_followed}
            on.click={@followed = if is_followed { none } else { start }}
          >
            "{point}"
          </button>
        } else {
          <span class="bead point-{start}" class.filled={is_followed} aria-hidden="true">
            "{point}"
          </span>
        }
      }
    </Diagram>
    <figcaption role="status">
      if @followed is some(start) {
        <span class="math route">{wording.route(layering.stops(layers, start))}</span>
      } else {
        "Pick a number on the {direction.first_factor} to follow its string."
      }
    </figcaption>
  </figure>
}
