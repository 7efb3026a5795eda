// The field for her answer, with its keypad.
import browser
import ../rules/fields
import ../rules/permutation { Point }
import ../rules/typing { Selection }
import ./keypad { Keypad }
import ./rings { Rings }

// In pixels. It's room for the field's padding, and for a number beside the caret.
const caret_margin = 48.0

// `id` is the field's, and `advice` says why what's typed couldn't be marked.
pub view AnswerForm(
  id: HtmlName,
  unknown: Str,
  is_count: Bool,
  size: Point,
  advice: Text?,
  is_over: Bool = false,
  on.check: Text,
  on.rewrite,
) {
  var typed = ""
  var checks = 0

  // A key may take away the advice or some rings. Their room is kept until her next Check, since a
  // page that's scrolled to its end would slide under her finger if it got shorter.
  var kept_height = 0.0

  // The text before the caret, as of the last key. It's laid out unseen, to be measured.
  var before_caret = ""

  fn press(key: typing.Key) {
    @kept_height = document.element("div#{id}-writing").get_bounding_client_rect().height
    selection = selection_in(id)
    (before, after) = (selection else Selection { before: @typed }).press(key)
    @typed = before + after
    if selection is not none { Window.place_caret(id, before) }
    @before_caret = before
    follow_caret()
    on.rewrite()
  }

  // A field follows only a real keyboard by itself. This scrolls it no further than it has to, and
  // leaves the page alone, so that the keys stay where they are.
  action follow_caret() {
    restart if running

    await next_draw()
    field = document.element("input#{id}")
    caret = F64(document.element("span#{id}-ruler").scroll_width)
    least = caret + caret_margin - F64(field.client_width)
    field.scroll_left = max(least, min(field.scroll_left, caret - caret_margin))
  }

  fn check() {
    @kept_height = 0.0
    @checks += 1
    on.check(@typed)
  }

  task show_advice {
    run while advice is not none
    restart on @checks

    Window.scroll_into_view("{id}-advice")
  }

  has_keypad = not is_count and not is_over

  <div hidden={is_over and @typed.is_blank()}>
    <form class="answer" on.submit={check()}>
      <span class="math" aria-hidden="true">"{unknown} ="</span>
      <input
        id={id}
        class="math"
        aria-label="Your answer"
        aria-describedby="{id}-advice"
        inputmode={if is_count { "numeric" } else { "none" }}
        autocomplete="off"
        spellcheck="false"
        disabled={is_over}
        value={edit @typed}
        on.input={on.rewrite()}
      />
      <span id="{id}-ruler" class="math ruler" aria-hidden="true">{@before_caret}</span>
      if not is_over { <button class="primary">"Check"</button> }
    </form>
    // Whatever a key can change comes after the keypad, so that it can't move the keys.
    <div
      id="{id}-writing"
      class="writing"
      style.min-height="{if has_keypad { @kept_height } else { 0.0 }}px"
    >
      <div id="{id}-keys" class="keys">
        if has_keypad { <Keypad size={size} on.press={press(value)}/> }
        <p id="{id}-advice" class="advice" role="status">
          if not is_over { {advice else ""} }
        </p>
      </div>
      if has_keypad {
        <div class="draft"><Rings written={fields.cycles_so_far(@typed, size)}/></div>
      }
    </div>
  </div>
}

// Takes her back to the field. That alone could leave it over its own keypad.
pub fn return_to_answer(id: Str) {
  Window.focus(id)
  Window.scroll_into_view("{id}-keys")
}

// This is none unless the field has the focus, since she can't see its caret otherwise.
fn selection_in(id: Str) -> Selection? {
  field = try document.query_selector("#{id}:focus")?.as<HTMLInputElement>()
  text = field.value

  // The browser counts in UTF-16 units.
  start = String.slice(text, 0, try field.selection_start).size
  end = String.slice(text, 0, try field.selection_end).size
  Selection { before: text[..start], selected: text[start..end], after: text[end..] }
}
