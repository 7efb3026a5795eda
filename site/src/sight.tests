// What she can see and touch without scrolling, for the page tests.
import test_tabs { BoundingBox, BrowserTab, css }

// The target is there, and is wholly inside a window of that width and height.
pub fn is_in_sight(tab: BrowserTab, target: Str, window: (Int, Int)) -> Bool {
  (width, height) = (F64(window.0), F64(window.1))
  boxes = tab.bounding_boxes(target)
  not boxes.is_empty()
    and boxes.all(box => box.x >= 0.0 and box.x + box.width <= width)
    and boxes.all(box => box.y >= 0.0 and box.y + box.height <= height)
}

// Scrolls until the target is `top` pixels down the window, or as near as the page allows.
pub fn scroll_until(tab: BrowserTab, target: Str, top: Int) {
  tab.hover(target)
  tab.scroll_by(target, 0.0, tab.bounding_box(target).y - F64(top))
}

// Taps whatever is now in the middle of the box.
pub fn tap_spot(tab: BrowserTab, spot: BoundingBox) {
  page = tab.bounding_box(css("html"))
  tab.finger_down(css("html"), spot.x + spot.width / 2.0, spot.y + spot.height / 2.0 - page.y)
  tab.finger_up()
}

// The keypad's key for a character. Any but a number or a parenthesis stands for Erase.
pub fn key_for(character: Char) -> Text {
  match character {
    '1'..='9' => css(".number-key", text: "{character}")
    '(' => "Open a cycle"
    ')' => "Close the cycle"
    else => "Erase"
  }
}

pub fn tap_keys(tab: BrowserTab, text: Str) {
  for character in text.chars {
    if character != ' ' { tab.tap(key_for(character)) }
  }
}

// Her answer, as the text before the part that the field shows on a phone, that part, and the rest.
// It's found by selecting from one edge of the field to the other, and then typing over that. The
// answer is put back afterward, which leaves the caret at its end.
pub fn answer_in_sight(tab: BrowserTab) -> (Text, Text, Text) {
  (whole, field, padding) = (tab.value("Your answer"), tab.bounding_box("Your answer"), 11.0)
  click_field(tab, padding)
  tab.key_down("shift")
  click_field(tab, field.width - padding)
  tab.key_up("shift")
  tab.press("x")
  marked = tab.value("Your answer")
  (before, some(after)) = marked.cut('x') else panic("the field didn't take the key")
  paste_answer(tab, whole)
  (before, whole[before.size..whole.size - after.size], after)
}

// In Chromium, this is much quicker than typing a long answer.
pub fn paste_answer(tab: BrowserTab, text: Str) {
  tab.type("Your answer", "")
  tab.paste("Your answer", text)
}

fn click_field(tab: BrowserTab, x: F64) {
  tab.point_at("Your answer", x, 25.0)
  tab.pointer_down()
  tab.pointer_up()
}
