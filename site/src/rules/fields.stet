// Reading what she has typed in a field. Text that's too long is refused, and never cut short,
// since what's left might still be read. The readers in notation.stet and marking.stet take any
// length, so a claim in app.stet holds the page to these.
import ./cycles { Cycle }
import ./marking { Mark }
import ./notation { Unreadable, longest_text }
import ./permutation { Point, last_point }
import ./problem { Problem }
import ./typing
import ./wording

fn within_limit(typed: Str) -> Str {
  if typed.char_count() > longest_text { fail Unreadable.too_long }
  typed
}

// There's no mark if her text can't be read, and no advice if it's right or wrong.
pub data Checked { mark: Mark?, advice: Text? }

pub fn check_answer(problem: Problem, typed: Str) -> Checked {
  mark = marking.mark(problem, within_limit(typed)) catch unreadable {
    return Checked { mark: none, advice: unreadable.advice() }
  }

  Checked { mark, advice: wording.unfinished(mark) }
}

pub fn read_cycles(typed: Str) -> List<Cycle> {
  notation.read_cycles(within_limit(typed), last_point)
}

// The cycles so far, counting one that hasn't been closed yet.
pub fn cycles_so_far(typed: Str, last: Point) -> List<Cycle> {
  notation.read_cycles(typing.press_at_end(within_limit(typed), :close), last) catch _ { [] }
}

// The text for a reader that goes through it by itself.
pub fn plain_text(typed: Str) -> Text { notation.with_plain_spaces(within_limit(typed)) }
