// The shortcuts that she has been caught taking on her own problems, so that none is counted twice.
import ./problem { Problem }
import ./slips { Slip }
import ./wording

// A problem is known by how it was read, so it's the same one after a reload, or if she types it
// again.
pub data Catch { problem: Text, slip: Slip }

pub data Catches { all: List<Catch> = [] }

fn catch_on(problem: Problem, slip: Slip) -> Catch {
  question = "{problem.form().name} {wording.subject(problem)} {wording.definitions(problem)}"
  Catch { problem: "{question} {problem.direction.name}", slip }
}

// Returns true if she has taken this shortcut on this problem before.
pub fn Catches.note(edit self, problem: Problem, slip: Slip) -> Bool {
  claim result == (old @all).has(catch_on(problem, slip))
  claim every each: Catch {
    @all.has(each) == ((old @all).has(each) or each == catch_on(problem, slip))
  }

  caught = catch_on(problem, slip)
  is_repeat = @all.has(caught)
  if not is_repeat { @all.push(caught) }
  is_repeat
}
