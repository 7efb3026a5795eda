// The caret of a field that the keypad writes in. `field` is always that field's id.
import browser
import ../rules/typing { Selection }

// In pixels. It's room for the field's padding, and for a number beside the caret.
const margin = 48.0

// This is none unless the field has the focus, since she can't see its caret otherwise.
pub fn selection_in(field: Str) -> Selection? {
  input = try document.query_selector("#{field}:focus")?.as<HTMLInputElement>()
  text = input.value

  // The browser counts in UTF-16 units.
  start = String.slice(text, 0, try input.selection_start).size
  end = String.slice(text, 0, try input.selection_end).size
  Selection { before: text[..start], selected: text[start..end], after: text[end..] }
}

// A browser doesn't say how far along a field its caret is. So the text before the caret is laid
// out unseen, to be measured. It has to be given the field's font.
pub view Ruler(field: HtmlName, before_caret: Str) {
  <span id="{field}-ruler" class="math ruler" aria-hidden="true">{before_caret}</span>
}

// A field follows only a real keyboard by itself. This scrolls it as far as its Ruler calls for,
// and leaves the page alone, so that the keys stay where they are.
pub action follow(field: HtmlName) {
  restart if running

  await next_draw()
  input = document.element("input#{field}")
  caret = F64(document.element("span#{field}-ruler").scroll_width)
  least = caret + margin - F64(input.client_width)
  input.scroll_left = max(least, min(input.scroll_left, caret - margin))
}
