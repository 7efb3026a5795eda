// The worked solution, once she's right or has asked for it.
import ../rules/journey
import ../rules/problem { Problem }
import ../rules/wording
import ./explorer { Explorer }
import ./homecomings { Homecomings }

// `id` is the verdict's, and the children go beside it.
pub view Solution(id: HtmlName, problem: Problem, is_solved: Bool, children: view()) {
  <section class="sheet" class.right={is_solved} aria-label="Solution">
    <header>
      <div>
        <h2 id={id} class="verdict">
          if is_solved { "Right" } else { "The solution" }
        </h2>
        <p class="math result">"{wording.unknown(problem)} = {wording.solution(problem)}"</p>
      </div>
      children()
    </header>
    <p class="method">{wording.method(problem)}</p>
    if not problem.form().asks_for_count() or problem.pair() is not none {
      <Explorer
        layers={journey.layers_of_solution(problem)}
        size={problem.size}
        direction={problem.direction}
      />
    }
    if problem.solution() is :count(order) {
      <Homecomings sigma={problem.target()} repeats={order}/>
    }
  </section>
}
