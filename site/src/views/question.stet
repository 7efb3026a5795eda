// What a problem gives, and asks.
import ../rules/cycles
import ../rules/notation
import ../rules/permutation { Permutation, Point }
import ../rules/problem { Problem }
import ../rules/wording
import ./rings { Rings }

const instruction_id: HtmlName = "instruction"
const givens_id: HtmlName = "givens"

// If they don't both fit on the screen, it's the instruction that shows.
pub fn scroll_into_view() {
  Window.scroll_into_view(givens_id)
  Window.scroll_into_view(instruction_id)
}

pub view Question(problem: Problem) {
  <h2 id={instruction_id} class="instruction">{wording.instruction(problem)}</h2>
  <div id={givens_id} class="givens">
    if problem.pair() is some(pair) {
      <Given name="σ" sigma={pair.left}/>
      <Given name="τ" sigma={pair.right}/>
    } else if problem.answered_as() == :into_cycles {
      <TwoRows sigma={problem.subject()} size={problem.size}/>
    } else {
      <Given name="σ" sigma={problem.subject()}/>
    }
  </div>
}

view Given(name: Str, sigma: Permutation) {
  <div class="given">
    <p class="math">"{name} = {notation.write(sigma)}"</p>
    <Rings written={cycles.cycles_of(sigma)}/>
  </div>
}

// Two-row notation, where each number has its image below it.
view TwoRows(sigma: Permutation, size: Point) {
  <div class="given">
    <div class="math two-rows">
      "σ ="
      <div class="matrix">
        for point in permutation.points_up_to(size) {
          <div role="img" aria-label="{point} goes to {sigma.image(point)}">
            <span class="top">"{point}"</span>
            <span class="bottom">"{sigma.image(point)}"</span>
          </div>
        }
      </div>
    </div>
    <p class="muted">"Each number goes to the one below it."</p>
  </div>
}
