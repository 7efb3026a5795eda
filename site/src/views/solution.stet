// The worked solution, once a round is over.
import ../drill
import ../rules/journey
import ../rules/round { Round }
import ../rules/wording
import ./explorer { Explorer }
import ./homecomings { Homecomings }

pub view Solution(round: Round) {
  problem = round.problem

  <section class="sheet" class.right={round.stage is :solved} aria-label="Solution">
    <header>
      <div>
        <h2 id="verdict" class="verdict">
          if round.stage is :solved { "Right" } else { "The solution" }
        </h2>
        <p class="math result">"{wording.unknown(problem)} = {wording.solution(problem)}"</p>
      </div>
      <button class="primary" aria-describedby="verdict" autofocus on.click={drill.next_problem()}>
        "Next problem"
      </button>
    </header>
    <p class="method">{wording.method(problem)}</p>
    if not problem.form().asks_for_count() or problem.pair() is not none {
      <Explorer
        layers={journey.layers_of_solution(problem)}
        size={problem.size}
        direction={problem.direction}
      />
    }
    if problem.solution() is :count(order) {
      <Homecomings sigma={problem.target()} repeats={order}/>
    }
  </section>
}
