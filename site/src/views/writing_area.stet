// What's below the field for her answer: the keypad, the advice and the rings. Whatever a key can
// change comes after the keypad, so that it can't move the keys.
import browser
import ../rules/fields
import ../rules/permutation { Point }
import ../rules/typing { Key }
import ./keypad { Keypad }
import ./rings { Rings }

// The area's height in pixels before a key was pressed, and how many Checks there had been by then.
data Held { height: F64 = 0.0, checks: Size = 0 }

// `field` is the field's id, and `checks` is how many times she has pressed Check.
pub view WritingArea(
  field: HtmlName,
  typed: Str,
  size: Point,
  has_keypad: Bool,
  advice: Text?,
  checks: Size,
  on.press: Key,
) {
  // A key may take away the advice or some rings. Their room is kept until her next Check, since a
  // page that's scrolled to its end would slide under her finger if it got shorter.
  var held = Held {}
  live least_height = if has_keypad and @held.checks == checks { @held.height } else { 0.0 }

  fn press(key: Key) {
    height = document.element("div#{field}-writing").get_bounding_client_rect().height
    @held = Held { height, checks }
    on.press(key)
  }

  <div id="{field}-writing" class="writing" style.min-height="{@least_height}px">
    <div id="{field}-keys" class="keys">
      if has_keypad { <Keypad size={size} on.press={press(value)}/> }
      <Advice id={advice_id(field)} text={advice} checks={checks}/>
    </div>
    if has_keypad {
      <div class="draft"><Rings written={fields.cycles_so_far(typed, size)}/></div>
    }
  </div>
}

pub fn scroll_to_keys(field: Str) { Window.scroll_into_view("{field}-keys") }

pub fn advice_id(field: HtmlName) -> HtmlName { "{field}-advice" }

view Advice(id: HtmlName, text: Text?, checks: Size) {
  // Every Check scrolls to the advice, even if it's the same as before.
  task come_into_view {
    run while text is not none
    restart on checks

    Window.scroll_into_view(id)
  }

  <p id={id} class="advice" role="status">{text else ""}</p>
}
