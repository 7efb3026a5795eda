// Choosing the course's direction, by seeing what each one makes of the same product.
import ../rules/cycles { Cycle }
import ../rules/direction { Direction }
import ../rules/layering
import ../rules/notation
import ./diagram { Diagram, Lit }

const example: List<Cycle> = notation.read_cycles("(1 2)(2 3)", 3) catch _ {
  panic("a bad example")
}

table known_from(direction: Direction) -> Str {
  :right_to_left => "As with functions, f(g(x)). Most textbooks do this, including Gallian, and Dummit and Foote."
  :left_to_right => "In the order that you read them. Herstein's Topics in Algebra does this, and so do GAP and Sage."
}

pub view Welcome(on.choose: Direction) {
  <div class="welcome">
    <p class="lead">
      "Multiply, invert and factor shuffles in cycle notation. When an answer is wrong, follow one number along its string to see why."
    </p>
    <h2>"First, what does your course say {notation.write_cycles(example)} is?"</h2>
    <Directions chosen={none} on.choose={on.choose(value)}/>
    <p class="muted">
      "Every problem and diagram will follow your choice. You can change it later."
    </p>
  </div>
}

pub view Directions(chosen: Direction?, on.choose: Direction) {
  <div class="directions">
    for direction in Direction.all {
      layers = layering.layers_of_cycles(example, direction)
      <section class="sheet" class.chosen={chosen == direction}>
        <div>
          <h3 class="example">
            "{notation.write_cycles(example)} = "
            <strong>{notation.write(layering.combined(layers))}</strong>
          </h3>
          <p>"The factor on the {direction.first_factor} acts first."</p>
        </div>
        <Diagram
          layers={layers}
          rows={[1, 2, 3]}
          direction={direction}
          lit={Lit { start: 1, layers_walked: layers.size }}
        >
          view bead(column, point) {
            start = layering.combined(layers[..column]).source(point)
            <span class="bead point-{start}" class.filled={start == 1} aria-hidden="true">
              "{point}"
            </span>
          }
        </Diagram>
        <p class="muted">{known_from(direction)}</p>
        <button
          class.primary={chosen is none or chosen == direction}
          on.click={on.choose(direction)}
        >
          "Multiply {direction.label}"
        </button>
      </section>
    }
  </div>
}
