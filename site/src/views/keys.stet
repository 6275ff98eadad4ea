// The keys that cover the holes, both on the keyboard and on the screen.
import browser
import ../rules/breath
import ../state/hand
import ../state/player

// These go by where a key is, so that both hands rest on the home row in any layout.
const codes: List<Text> = ["KeyS", "KeyD", "KeyF", "KeyJ", "KeyK", "KeyL", "Semicolon"]
pub const caps: List<Text> = ["S", "D", "F", "J", "K", "L", ";"]

const opens_a_select: List<Text> = ["Enter", " ", "ArrowUp", "ArrowDown", "F4"]

// The page never hears of a key that's let go while one of the browser's own menus is open.
fn watch_keys() {
  window.on_keydown(event => notice(event), capture: true)
  window.on_mousedown(event => if is_on(event, "select") { let_go_of_every_key() })
  window.on_contextmenu(_ => let_go_of_every_key())
}

// This hears a key before anything else does, since it's held even if a menu keeps it for itself.
fn notice(event: KeyboardEvent) {
  // A Mac doesn't report keys that are let go while Command is down.
  if event.meta_key { return let_go_of_every_key() }
  if codes.find(event.code) is some(hole) { return hand.note_key_down(hole) }
  if is_on(event, "select") and opens_a_select.has(event.key) and not event.repeat {
    let_go_of_every_key()
  }
}

fn let_go_of_every_key() {
  hand.release_all_keys()
  player.blow_by_key(none)
}

pub fn key_down(event: KeyEvent) {
  // A breath mustn't work a control that the focus comes to while it goes on.
  if event.code == "Space" and event.repeat { return event.prevent_default() }
  if event.in_text_field or event.ctrl or event.meta or event.alt { return }
  if codes.find(event.code) is some(hole) {
    event.prevent_default()
    if not event.repeat { player.finger_by_key(hole) }
  } else if event.code == "Space" {
    // A checkbox has no other key.
    if is_on(browser.event_of(event.handle), "[type=checkbox]") { return }
    event.prevent_default()
    blow(event)
  } else if event.key == "Shift" and player.key_breath is not none {
    blow(event)
  }
}

pub fn key_up(event: KeyEvent) {
  if codes.find(event.code) is some(hole) {
    hand.release_key(hole)
  } else if event.code == "Space" {
    // Some browsers would otherwise press whichever button has the focus.
    if player.key_breath is not none { event.prevent_default() }
    player.blow_by_key(none)
  } else if event.key == "Shift" and player.key_breath is not none {
    blow(event)
  }
}

fn is_on(event: Event?, selector: Literal) -> Bool {
  event?.target?.as<Element>()?.matches(selector) == true
}

fn blow(event: KeyEvent) {
  player.blow_by_key(if event.shift { breath.hard } else { breath.normal })
}

pub view Keys() {
  <div class="keys" on.mount={watch_keys()}>
    <div class="caps" role="group" aria-label="Fingers">
      for hole, cap in caps key hole {
        // A second finger on a touch screen never clicks, so only the keyboard's click is used.
        <button
          class="cap"
          aria-label="Cover hole {hole + 1}"
          aria-pressed={hand.fingers.get(hole) == true}
          disabled={hole >= hand.fingers.size}
          on.pointerdown={
            if event.button == 0 and hole < hand.fingers.size { player.finger_on_screen(hole) }
          }
          on.click={if event.click_count == 0 { player.finger_on_screen(hole) }}
        >
          {cap}
        </button>
      }
    </div>
    <p>
      if hand.has_sticky_keys {
        "Tap keys to cover or open holes. "
      } else {
        "Hold keys to cover holes. "
      }
      <kbd>"Space"</kbd> " blows, and " <kbd>"Shift"</kbd> " makes it hard."
    </p>
    <button
      class="small toggle"
      aria-pressed={hand.has_sticky_keys}
      data-tip="For keyboards that can't hold many keys at once"
      on.click={hand.toggle_sticky_keys()}
    >
      "Sticky keys"
    </button>
  </div>
}
