// The keys on the screen that cover the holes.
import ../state/hand
import ../state/player
import ./keyboard { caps }

pub view Keys() {
  <div class="keys">
    <div class="caps" role="group" aria-label="Fingers">
      for hole, cap in caps key hole {
        // A second finger on a touch screen never clicks, so only the keyboard's click is used.
        <button
          class="cap"
          aria-label="Cover hole {hole + 1}"
          aria-pressed={hand.fingers.get(hole) == true}
          disabled={hole >= hand.fingers.size}
          on.pointerdown={
            if event.button == 0 and hole < hand.fingers.size { player.finger_on_screen(hole) }
          }
          on.click={if event.click_count == 0 { player.finger_on_screen(hole) }}
        >
          {cap}
        </button>
      }
    </div>
    <p>
      if hand.has_sticky_keys {
        "Tap keys to cover or open holes. "
      } else {
        "Hold keys to cover holes. "
      }
      <kbd>"Space"</kbd> " blows, and " <kbd>"Shift"</kbd> " makes it hard."
    </p>
    <button
      class="small toggle"
      aria-pressed={hand.has_sticky_keys}
      data-tip="For keyboards that can't hold many keys at once"
      on.click={hand.toggle_sticky_keys()}
    >
      "Sticky keys"
    </button>
  </div>
}
