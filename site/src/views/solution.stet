// The worked solution, once she's right or has asked for it.
import ../rules/homework_wording
import ../rules/problem { Problem }
import ../rules/rows { rows_of_problem }
import ../rules/solution_layers { layers_of_solution }
import ../rules/wording
import ./explorer { Explorer }
import ./homecomings { Homecomings }

// `id` is the verdict's, and the children go beside it.
pub view Solution(id: HtmlName, problem: Problem, is_solved: Bool, children: view()) {
  <section class="sheet" class.right={is_solved} aria-label="Solution">
    <header>
      <div>
        <h2 id={id} class="verdict">
          if is_solved { "Right" } else { "The solution" }
        </h2>
        <p class="math result">"{wording.unknown(problem)} = {wording.solution(problem)}"</p>
      </div>
      children()
    </header>
    <p class="method">{wording.method(problem)}</p>
    if problem.question is :homework(own) and homework_wording.indifference(own) is some(note) {
      <p class="indifference">{note}</p>
    }
    layers = layers_of_solution(problem)
    rows = rows_of_problem(problem)
    if problem.question is not :order(_) and not layers.is_empty() and not rows.is_empty() {
      <Explorer layers={layers} rows={rows} direction={problem.direction}/>
    }
    if problem.solution() is :count(order) {
      <Homecomings sigma={problem.target()} repeats={order}/>
    }
  </section>
}
