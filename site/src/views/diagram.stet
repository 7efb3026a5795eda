// A string diagram. Its layers sit in the order in which the factors are written, so the strings
// run from right to left if the course multiplies that way.
import icons { Icon }
import ../rules/direction { Direction }
import ../rules/layering { Layer }
import ../rules/permutation { Point }

// The string that's picked out, and how many layers it has been followed through.
pub data Lit { start: Point, layers_walked: Size }

// `rows` has the numbers from top to bottom, and no layer may send one of them to a number that's
// left out. `bead` draws a number, given how many layers come before its column. `is_gray` takes
// the color from all but the lit string.
pub view Diagram(
  layers: List<Layer>,
  rows: List<Point>,
  direction: Direction,
  lit: Lit?,
  is_gray: Bool = false,
  bead: view(Size, Point),
) {
  <div
    class="diagram {direction.name}"
    class.has-lit={lit is not none}
    class.gray={is_gray}
    role="group"
    aria-label="String diagram"
  >
    for at in 0..=layers.size {
      <div class="beads">
        for point in rows { <div class="slot">bead(at, point)</div> }
      </div>
      if layers.get(at) is some(layer) {
        <div class="layer">
          <div class="layer-head">
            <span class="math layer-name">{layer.name()}</span>
            <small>
              <DirectionArrow direction={direction}/>
              if layers.size > 1 { {ordinal(at + 1)} }
            </small>
          </div>
          <Strings layers={layers} at={at} rows={rows} direction={direction} lit={lit}/>
        </div>
      }
    }
  </div>
}

view DirectionArrow(direction: Direction) {
  <Icon name={if direction == :right_to_left { icons.arrow_left } else { icons.arrow_right }}/>
}

// The strings of one layer. Each keeps the color of the number that it started from.
view Strings(layers: List<Layer>, at: Size, rows: List<Point>, direction: Direction, lit: Lit?) {
  <div class="strings" style.height="calc({rows.size} * var(--row))">
    <svg viewBox="0 0 100 {rows.size * row_height}" preserveAspectRatio="none" aria-hidden="true">
      for start in rows {
        <path class="point-{start}" d={curve(layering.stops(layers, start), at, rows, direction)}/>
      }
    </svg>
    if lit is some(followed) and at < followed.layers_walked {
      <svg
        class="lit"
        key={followed.start}
        viewBox="0 0 100 {rows.size * row_height}"
        preserveAspectRatio="none"
        aria-hidden="true"
      >
        <path
          class="point-{followed.start}"
          d={curve(layering.stops(layers, followed.start), at, rows, direction)}
        />
      </svg>
    }
  </div>
}

const row_height = 10

fn curve(stops: [Point], at: Size, rows: [Point], direction: Direction) -> Text {
  (from, to) = (middle_of_row(rows, stops[at]), middle_of_row(rows, stops[at + 1]))
  (entry, exit) = if direction == :right_to_left { (100, 0) } else { (0, 100) }
  "M {entry} {from} C 50 {from} 50 {to} {exit} {to}"
}

fn middle_of_row(rows: [Point], point: Point) -> Int {
  rows_above = rows.find(point) else panic("a string leads to a number that has no row")
  rows_above * row_height + row_height / 2
}

fn ordinal(number: Int) -> Text {
  ending = match if number / 10 == 1 { 0 } else { number % 10 } {
    1 => "st"
    2 => "nd"
    3 => "rd"
    else => "th"
  }

  "{number}{ending}"
}

test "layers are counted in English" {
  expect [1, 2, 3, 4, 11, 12, 21].map(ordinal)
    == ["1st", "2nd", "3rd", "4th", "11th", "12th", "21st"]
}
