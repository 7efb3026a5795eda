// Which numbers have a row in a problem's string diagrams.
import ./journey { Journey }
import ./permutation { Point, last_point, points_up_to }
import ./problem { Problem }

// Her homework leaves out the numbers that aren't written in it. A dealt problem leaves out none.
pub fn rows_of_problem(problem: Problem) -> List<Point> {
  if problem.question is not :homework(_) { return points_up_to(problem.size) }
  points_up_to(last_point).filter(point => problem.involves(point))
}

// Her answer may bring in numbers that her problem doesn't have. One of them gets a row only if the
// walk starts there, if it has the dashed ring, or if her swaps move it.
pub fn rows_of_trace(problem: Problem, trace: Journey) -> List<Point> {
  given = rows_of_problem(problem)
  points_up_to(last_point).filter(
    point => given.has(point)
      or point == trace.start
      or point == trace.expected
      or trace.layers.any(layer => layer.sigma.moves(point))
  )
}
