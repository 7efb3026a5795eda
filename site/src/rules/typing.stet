// Helping with an answer that's only partly written.
import ./cycles { Cycle }
import ./notation
import ./permutation { Point }

pub type Key = open | close | number(Point) | erase

// What the text becomes when a key of the keypad is pressed. It adds spaces and opens cycles
// itself.
pub fn press(typed: Str, key: Key) -> Text {
  text = typed.trim_end()
  is_open = text.count("(") > text.count(")")
  match key {
    :open => if text.ends_with("(") { text } else if is_open { "{text})(" } else { "{text}(" }
    :close => if is_open { "{text})" } else { text }
    :number(point) => {
      lead = if not is_open { "(" } else if text.ends_with("(") { "" } else { " " }
      "{text}{lead}{point}"
    }
    :erase => text.first_chars(max(text.char_count() - 1, 0)).trim_end()
  }
}

// The cycles so far, counting one that hasn't been closed yet.
pub fn cycles_so_far(typed: Str, last: Point) -> List<Cycle> {
  notation.check_length(typed) catch _ { return [] }
  notation.read_cycles(press(typed, :close), last) catch _ { [] }
}

fn pressed(keys: [Key]) -> Text {
  var text = ""
  for key in keys { text = press(text, key) }

  text
}

test "the keypad spaces numbers, and opens and closes cycles" {
  expect pressed([:number(1), :number(3), :open, :number(2), :number(4), :close]) == "(1 3)(2 4)"
  expect pressed([:close, :open, :open, :number(1), :close, :close, :number(2)]) == "(1)(2"
}

test "erasing takes back one key" {
  expect pressed([:number(1), :number(3), :erase]) == "(1"
  expect pressed([:erase]) == "" and press("(1 σ", :erase) == "(1"
}

test "a cycle that's still open is counted" {
  expect cycles_so_far("(1 2)(3 5", 5) == [Cycle([1, 2]), Cycle([3, 5])]
  expect cycles_so_far("(1 2)(3 x", 5).is_empty()
}
