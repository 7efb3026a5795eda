// What cycle notation looks like as text. The claims hold the reader and the writer to this, so
// keep it apart from them. None of it is built into the page.
part of notation

const gaps = ascii_set(" ,")

spec fn is_gap(byte: u8) -> Bool { byte == ' ' or byte == ',' }

spec fn is_numeral(byte: u8) -> Bool { '0' <= byte <= '9' }

// It has none of the signs that are only ever pasted in, such as thin spaces.
spec fn is_plain(text: [u8]) -> Bool {
  every byte in text {
    is_numeral(byte) or is_gap(byte) or byte == '(' or byte == ')'
  }
}

spec fn numerals(text: [u8]) -> [u8] { text.filter(byte => is_numeral(byte)) }

spec fn is_run_together(inside: [u8]) -> Bool {
  every byte in inside { is_numeral(byte) }
}

spec fn is_spaced_out(inside: [u8]) -> Bool {
  (every byte in inside { is_numeral(byte) or is_gap(byte) })
    and every at in 1..inside.size { is_gap(inside[at - 1]) or is_gap(inside[at]) }
}

// What's between a cycle's parentheses: its points in order, with or without gaps.
spec fn spells_cycle(inside: [u8], cycle: Cycle) -> Bool {
  digits = numerals(inside)
  (is_run_together(inside) or is_spaced_out(inside))
    and digits.size == cycle.points.size
    and every at in 0..digits.size { digits[at] == '0' + cycle.points[at] }
}

spec fn spells_bracketed(text: [u8], cycle: Cycle) -> Bool {
  text.size >= 2
    and text[0] == '('
    and text[text.size - 1] == ')'
    and spells_cycle(text[1..text.size - 1], cycle)
}

// Cycles in parentheses, one after another, with any gaps after each.
spec fn spells(text: [u8], written: [Cycle]) -> Bool {
  decreases written.size

  first = written.first() else return text.is_empty()
  (opened, some(after)) = text.cut(')') else return false
  opened.size > 0
    and opened[0] == '('
    and first.points.size > 0
    and spells_cycle(opened[1..], first)
    and spells(after.trim_start_chars(gaps), written[1..])
}

// The text is one of the ways to type these cycles, or "e" if there are none.
pub spec fn is_spelling_of(text: [u8], written: [Cycle]) -> Bool {
  if written.is_empty() {
    text == "e"
  } else {
    is_plain(text) and spells(text.trim_start(), written)
  }
}

spec fn are_each_one_of(numbers: [[u8]], digits: [u8]) -> Bool {
  numbers.size == digits.size and every at in 0..digits.size { numbers[at] == [digits[at]] }
}

proof fn joined_is_spaced_out(digits: [[u8]]) {
  spec inside = digits.join(" ")

  require every digit in digits { digit.size == 1 and is_numeral(digit[0]) }

  claim is_spaced_out(inside) and numerals(inside) == digits.map(digit => digit[0])

  if digits.size > 1 {
    others = digits[..digits.size - 1]
    joined_is_spaced_out(others)
  }
}

proof fn written_side_by_side(parts: [[u8]], written: [Cycle]) {
  spec text = parts.join("")

  require parts.size == written.size
  require every at in 0..parts.size {
    written[at].points.size > 0 and spells_bracketed(parts[at], written[at])
  }

  decreases written.size

  claim is_plain(text) and spells(text, written) and (written.is_empty() or text[0] == '(')

  if written.is_empty() { return }
  written_side_by_side(parts[1..], written[1..])
  join_takes_first(parts)
  (first, others) = (parts[0], parts[1..].join(""))
  prove text.cut(')') == (first[..first.size - 1], some(others))
}

proof fn join_takes_first(parts: [[u8]]) {
  require parts.size > 0
  claim parts.join("") == parts[0] + parts[1..].join("")

  if parts.size > 1 { join_takes_first(parts[..parts.size - 1]) }
}
