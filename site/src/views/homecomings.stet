// A chart with a row for each cycle, and a dot at each repeat that brings that cycle home.
import ../rules/cycles
import ../rules/notation
import ../rules/permutation { Permutation }

// The chart runs up to `repeats`, and picks out that column.
pub view Homecomings(sigma: Permutation, repeats: Int) {
  // The identity has no cycles to chart.
  longest = cycles.lengths_of(sigma).max() else return

  <figure>
    <div
      class="chart"
      style.--label-width="{longest + 2}rem"
      role="img"
      aria-label="The repeats at which each cycle is home"
    >
      <div class="lane">
        <small class="label">"repeats"</small>
        for count in 1..=repeats {
          <small class="cell" class.picked={count == repeats}>"{count}"</small>
        }
      </div>
      for at, cycle in cycles.cycles_of(sigma) key at {
        <div class="lane cycle point-{cycle.points[0]}">
          <span class="math label">{notation.write_cycle(cycle)}</span>
          for count in 1..=repeats {
            <span
              class="cell"
              class.home={count % cycle.points.size == 0}
              class.picked={count == repeats}
            ></span>
          }
        </div>
      }
    </div>
    <figcaption>
      "A big dot means that the cycle is home. The start is restored when they all are."
    </figcaption>
  </figure>
}
