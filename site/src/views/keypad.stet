// Keys for writing cycles, since a phone's keyboard hides its parentheses.
import icons { Icon }
import ../rules/permutation { Point }
import ../rules/typing { Key }

// The keys never take the focus, so she can mix them with typing.
pub view Keypad(size: Point, on.press: Key) {
  <div class="keypad" role="group" aria-label="Keypad" on.mousedown.prevent={}>
    <div>
      for point in permutation.points_up_to(size) {
        <button
          type="button"
          tabindex="-1"
          class="math number-key point-{point}"
          on.click={on.press(:number(point))}
        >
          "{point}"
        </button>
      }
    </div>
    <div>
      <button
        type="button"
        tabindex="-1"
        class="math"
        aria-label="Open a cycle"
        on.click={on.press(:open)}
      >
        "("
      </button>
      <button
        type="button"
        tabindex="-1"
        class="math"
        aria-label="Close the cycle"
        on.click={on.press(:close)}
      >
        ")"
      </button>
      <button type="button" tabindex="-1" aria-label="Erase" on.click={on.press(:erase)}>
        <Icon name={icons.delete}/>
      </button>
    </div>
  </div>
}
