// What a problem gives, and asks.
import ../rules/cycles
import ../rules/notation
import ../rules/permutation { Permutation, Point }
import ../rules/problem { Problem }
import ../rules/wording
import ./rings { Rings }

pub view Question(problem: Problem) {
  <h2 id="instruction" class="instruction">{wording.instruction(problem)}</h2>
  <div id="givens" class="givens">
    if problem.pair() is some(pair) {
      <Given name="σ" sigma={pair.left}/>
      <Given name="τ" sigma={pair.right}/>
    } else if problem.form() == :into_cycles {
      <TwoRows sigma={problem.subject()} size={problem.size}/>
    } else {
      <Given name="σ" sigma={problem.subject()}/>
    }
  </div>
}

view Given(name: Str, sigma: Permutation) {
  <div class="given">
    <p class="math">"{name} = {notation.write(sigma)}"</p>
    <Rings written={cycles.cycles_of(sigma)}/>
  </div>
}

// Two-row notation, where each number has its image below it.
view TwoRows(sigma: Permutation, size: Point) {
  <div class="given">
    <div class="math two-rows">
      "σ ="
      <div class="matrix">
        for point in permutation.points_up_to(size) {
          <div role="img" aria-label="{point} goes to {sigma.image(point)}">
            <span class="top">"{point}"</span>
            <span class="bottom">"{sigma.image(point)}"</span>
          </div>
        }
      </div>
    </div>
    <p class="muted">"Each number goes to the one below it."</p>
  </div>
}
