// The field for her answer, with its keypad.
import browser
import ../rules/permutation { Point }
import ../rules/typing { Selection }
import ./keypad { Keypad }
import ./rings { Rings }

// `id` is the field's, and `advice` says why what's typed couldn't be marked.
pub view AnswerForm(
  id: HtmlName,
  unknown: Str,
  is_count: Bool,
  size: Point,
  advice: Text?,
  is_over: Bool = false,
  on.check: Text,
  on.rewrite,
) {
  var typed = ""

  fn press(key: typing.Key) {
    selection = selection_in(id)
    (before, after) = (selection else Selection { before: @typed }).press(key)
    @typed = before + after
    if selection is not none { Window.place_caret(id, before) }
    on.rewrite()
  }

  <form class="answer" hidden={is_over and @typed.is_blank()} on.submit={on.check(@typed)}>
    <span class="math" aria-hidden="true">"{unknown} ="</span>
    <input
      id={id}
      class="math"
      aria-label="Your answer"
      aria-describedby="{id}-advice"
      inputmode={if is_count { "numeric" } else { "none" }}
      autocomplete="off"
      spellcheck="false"
      disabled={is_over}
      value={edit @typed}
      on.input={on.rewrite()}
    />
    if not is_over { <button class="primary">"Check"</button> }
  </form>
  <p id="{id}-advice" class="advice" role="status">
    if not is_over { {advice else ""} }
  </p>
  if not is_count and not is_over {
    <div class="writing">
      <Keypad size={size} on.press={press(value)}/>
      <div class="draft"><Rings written={typing.cycles_so_far(@typed, size)}/></div>
    </div>
  }
}

// This is none unless the field has the focus, since she can't see its caret otherwise.
fn selection_in(id: Str) -> Selection? {
  field = try document.query_selector("#{id}:focus")?.as<HTMLInputElement>()
  text = field.value

  // The browser counts in UTF-16 units.
  start = String.slice(text, 0, try field.selection_start).size
  end = String.slice(text, 0, try field.selection_end).size
  Selection { before: text[..start], selected: text[start..end], after: text[end..] }
}
