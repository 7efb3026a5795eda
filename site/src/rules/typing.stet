// Helping with an answer that's only partly written.
import ./permutation { Point }

pub type Key = open | close | number(Point) | erase

// A field's text, in three parts. Nothing is selected if there's only a caret.
pub data Selection { before: Text, selected: Text = "", after: Text = "" }

// Returns the text on each side of the caret, once a key of the keypad has been pressed.
pub fn Selection.press(self, key: Key) -> (Text, Text) {
  is_cut = key == :erase and not @selected.is_empty()
  before = spaced_out(if is_cut { @before } else { press_at_end(@before, key) })
  (before, spaced_out(before + @after)[before.size..])
}

// The keypad spaces its numbers, and a cycle can't be read if only some of them are spaced.
fn spaced_out(typed: Str) -> Text {
  var text = "", follows_digit = false
  for character in typed.chars {
    if follows_digit and character.is_digit() { text.push(' ') }
    text.push_char(character)
    follows_digit = character.is_digit()
  }

  text
}

// The keypad adds spaces and opens cycles itself.
pub fn press_at_end(typed: Str, key: Key) -> Text {
  text = typed.trim_end()
  is_open = text.count("(") > text.count(")")
  match key {
    :open => if text.ends_with("(") { text } else if is_open { "{text})(" } else { "{text}(" }
    :close => if is_open { "{text})" } else { text }
    :number(point) => {
      lead = if not is_open { "(" } else if text.ends_with("(") { "" } else { " " }
      "{text}{lead}{point}"
    }
    :erase => text.first_chars(max(text.char_count() - 1, 0)).trim_end()
  }
}

fn pressed(keys: [Key]) -> Text {
  var text = ""
  for key in keys { text = press_at_end(text, key) }

  text
}

test "the keypad spaces numbers, and opens and closes cycles" {
  expect pressed([:number(1), :number(3), :open, :number(2), :number(4), :close]) == "(1 3)(2 4)"
  expect pressed([:close, :open, :open, :number(1), :close, :close, :number(2)]) == "(1)(2"
}

test "erasing takes back one key" {
  expect pressed([:number(1), :number(3), :erase]) == "(1"
  expect pressed([:erase]) == "" and press_at_end("(1 σ", :erase) == "(1"
}
