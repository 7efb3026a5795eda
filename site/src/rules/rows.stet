// Which numbers have a row in a problem's string diagrams.
import ./cycles
import ./journey { Journey }
import ./layering { Layer, is_idle }
import ./permutation { Point, last_point, points_up_to }
import ./problem { Problem }
import ./solution_layers { layers_of_solution }

spec fn is_rising(rows: [Point]) -> Bool {
  every at in 1..rows.size { rows[at - 1] < rows[at] }
}

// Each string leads to a row, and no string that moves is left out.
spec fn has_every_string(rows: [Point], layers: [Layer]) -> Bool {
  every layer in layers {
    every point in 1..=last_point {
      to = layer.sigma.image(point)
      if rows.has(point) { rows.has(to) } else { to == point }
    }
  }
}

// Her homework leaves out the numbers that aren't written in it. A dealt problem leaves out none.
pub fn rows_of_problem(problem: Problem) -> List<Point> {
  claim is_rising(result)
  claim every point in 1..=last_point {
    result.has(point)
      == if problem.question is :homework(own) {
        own.numbers.has(point)
      } else {
        point <= problem.size
      }
  }

  if problem.question is not :homework(_) { return points_up_to(problem.size) }
  points_up_to(last_point).filter(point => problem.involves(point))
}

// The solution to her homework needs no other rows, whatever is asked.
pub proof fn solution_fits_its_rows(problem: Problem) {
  require problem.question is :homework(_)
  claim has_every_string(rows_of_problem(problem), layers_of_solution(problem))

  if problem.question is :homework(own) {
    // The layers move only her numbers. So does their product, and so do the swaps that make it.
    layering.idle_points_stay(own.layers)
    swaps = cycles.swaps_of(own.sigma, problem.direction)
    prove every point in 1..=last_point {
      own.numbers.has(point) or not cycles.mentions(swaps, point)
    }

    prove every point in 1..=last_point {
      own.numbers.has(point) or is_idle(layers_of_solution(problem), point)
    }
  }
}

// Her answer may bring in numbers that her problem doesn't have. One of them gets a row only if the
// walk starts there, if it has the dashed ring, or if her swaps move it.
pub fn rows_of_trace(problem: Problem, trace: Journey) -> List<Point> {
  claim is_rising(result)
  claim every point in 1..=last_point {
    result.has(point)
      == (rows_of_problem(problem).has(point)
        or point == trace.start
        or point == trace.expected
        or not is_idle(trace.layers, point))
  }

  // She's never asked to pick a number that isn't there.
  claim has_every_string(result, trace.layers)
  claim every stop in trace.stops() { result.has(stop) }

  given = rows_of_problem(problem)
  points_up_to(last_point).filter(
    point => given.has(point)
      or point == trace.start
      or point == trace.expected
      or trace.layers.any(layer => layer.sigma.moves(point))
  )
}
