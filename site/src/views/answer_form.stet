// The field for her answer, with its Check button and all that helps her to write in it.
import ../rules/permutation { Point }
import ../rules/typing { Key, Selection }
import ./caret { Ruler }
import ./writing_area { WritingArea }

// `id` is the field's, and `advice` says why what's typed couldn't be marked.
pub view AnswerForm(
  id: HtmlName,
  unknown: Str,
  is_count: Bool,
  size: Point,
  advice: Text?,
  is_over: Bool = false,
  on.check: Text,
  on.rewrite,
) {
  var typed = ""

  // The text before the caret, as of the keypad's last key.
  var before_caret = ""

  // Checking the same text again changes nothing else, so it's by this count that the writing area
  // hears of each Check.
  var checks: Size = 0

  fn press(key: Key) {
    selection = caret.selection_in(id)
    (before, after) = (selection else Selection { before: @typed }).press(key)
    @typed = before + after
    if selection is not none { Window.place_caret(id, before) }
    @before_caret = before
    caret.follow(id)
    on.rewrite()
  }

  fn check() {
    @checks += 1
    on.check(@typed)
  }

  <div hidden={is_over and @typed.is_blank()}>
    <form class="answer" on.submit={check()}>
      <span class="math" aria-hidden="true">"{unknown} ="</span>
      <input
        id={id}
        class="math"
        aria-label="Your answer"
        aria-describedby={writing_area.advice_id(id)}
        inputmode={if is_count { "numeric" } else { "none" }}
        autocomplete="off"
        spellcheck="false"
        disabled={is_over}
        value={edit @typed}
        on.input={on.rewrite()}
      />
      <Ruler field={id} before_caret={@before_caret}/>
      if not is_over { <button class="primary">"Check"</button> }
    </form>
    <WritingArea
      field={id}
      typed={@typed}
      size={size}
      has_keypad={not is_count and not is_over}
      advice={if is_over { none } else { advice }}
      checks={@checks}
      on.press={press(value)}
    />
  </div>
}

// Takes her back to the field. That alone could leave it over its own keypad.
pub fn return_to_answer(id: Str) {
  Window.focus(id)
  writing_area.scroll_to_keys(id)
}
