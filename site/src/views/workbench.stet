// A place to multiply any cycles, such as those from her homework.
import storage
import ../rules/cycles { Cycle }
import ../rules/direction { Direction }
import ../rules/fields
import ../rules/layering
import ../rules/notation
import ../rules/permutation { Permutation, Point, last_point }
import ./explorer { Explorer }
import ./rings { Rings }

// What its field holds.
type Contents = cycles(List<Cycle>) | advice(Text)

// Each tab keeps its own, while she's back at the drill and through a reload.
live kept = storage.slot<Text>("permutation-workbench", "(1 3 2)(2 4 5)(5 6)(1 4)", area: :session)
live typed = @kept.value
live contents = read_product(@typed)

fn read_product(text: Str) -> Contents {
  if text.is_blank() { return :advice("Write some cycles, such as (1 2)(2 3).") }
  written = fields.read_cycles(text) catch unreadable { return :advice(unreadable.advice()) }
  :cycles(written)
}

pub view Workbench(direction: Direction) {
  <div class="workbench">
    <section class="sheet">
      <h2>"Multiply any cycles of the numbers 1 to {last_point}."</h2>
      <div class="entry">
        <span class="math" aria-hidden="true">"σ ="</span>
        <input
          class="math"
          aria-label="Cycles to multiply"
          autocomplete="off"
          spellcheck="false"
          value={@typed}
          on.input={@kept.set(value)}
        />
      </div>
      match @contents {
        :cycles(written) => {
          <Explorer
            key={@typed}
            layers={layering.layers_of_cycles(written, direction)}
            rows={permutation.points_up_to(highest_point(written))}
            direction={direction}
          />
        }
        :advice(advice) => <p class="muted" role="status">{advice}</p>
      }
    </section>
    if @contents is :cycles(written) { <Facts written={written} direction={direction}/> }
  </div>
}

fn highest_point(written: [Cycle]) -> Point { written.flat_map(cycle => cycle.points).max() else 1 }

view Facts(written: List<Cycle>, direction: Direction) {
  sigma = cycles.product(written, direction)
  other_way = cycles.product(written, direction.opposite())
  swaps = cycles.swaps_of(sigma, direction)
  parity = if swaps.size % 2 == 0 { "even" } else { "odd" }

  <section class="sheet" aria-label="About σ">
    <dl>
      <div>
        <dt>"As disjoint cycles"</dt>
        <dd class="math">{notation.write(sigma)}</dd>
        <dd><Rings written={cycles.cycles_of(sigma)}/></dd>
      </div>
      <Fact name="Inverse" value={notation.write(sigma.inverse())}/>
      <Fact name="Order" value="{sigma.order()}"/>
      <Fact name="As swaps, an {parity} number" value={notation.write_cycles(swaps)}/>
      <Fact
        name="If you multiplied {direction.opposite().label}"
        value={if other_way == sigma { "the same" } else { notation.write(other_way) }}
      />
    </dl>
    <Powers sigma={sigma}/>
  </section>
}

view Fact(name: Str, value: Str) {
  <div><dt>{name}</dt><dd class="math">{value}</dd></div>
}

// The slider reaches the highest order that nine numbers allow.
view Powers(sigma: Permutation) {
  var exponent = 2

  <div class="powers">
    <label>"Power" <input type="range" min="-20" max="20" value={edit @exponent}/></label>
    <p class="math power">
      "σ{notation.superscript(@exponent)} = {notation.write(sigma.power(@exponent))}"
    </p>
  </div>
}
