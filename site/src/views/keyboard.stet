// All that the page does with the keyboard, apart from the keys of the control that has the focus.
//
// `note_key` sees a press before that control does, and only keeps track of which keys are down.
// `press` acts on it afterward, unless the control has kept it, as an open menu does. They're apart
// because a key that a menu kept is still down, and counts at the next press.
import browser
import widgets/shortcuts { Command }
import ../rules/breath
import ../state/hand
import ../state/player
import ../state/speaker
import ../state/workshop

// These go by where a key is, so that both hands rest on the home row in any layout.
const codes: List<Text> = ["KeyS", "KeyD", "KeyF", "KeyJ", "KeyK", "KeyL", "Semicolon"]
pub const caps: List<Text> = ["S", "D", "F", "J", "K", "L", ";"]

const opens_a_select: List<Text> = ["Enter", " ", "ArrowUp", "ArrowDown", "F4"]

type Shortcut = undo | redo | cancel

const commands: List<Command<Shortcut>> = [
  Command { id: :undo, label: "Undo", keys: "mod+z" },
  Command { id: :redo, label: "Redo", keys: "mod+shift+z" },
  Command { id: :cancel, label: "Cancel", keys: "escape" },
]

var listener = shortcuts.Listener()

// The page never hears of a key that's let go while one of the browser's own menus is open, or on a
// Mac while Command is down. So each of those lets go of every key.
pub fn track_keys() {
  window.on_keydown(event => note_key(event), capture: true)
  window.on_mousedown(event => if is_on(event, "select") { let_go_of_every_key() })
  window.on_contextmenu(_ => let_go_of_every_key())
}

fn note_key(event: KeyboardEvent) {
  if event.meta_key { return let_go_of_every_key() }
  if codes.find(event.code) is some(hole) { return hand.note_key_down(hole) }
  if is_on(event, "select") and opens_a_select.has(event.key) and not event.repeat {
    let_go_of_every_key()
  }
}

fn let_go_of_every_key() {
  hand.release_all_keys()
  player.blow_by_key(none)
}

pub fn press(event: KeyEvent) {
  if not event.repeat { speaker.wake() }
  match @listener.press(event, commands) {
    some(:undo) => workshop.step_back()
    some(:redo) => workshop.step_forward()
    some(:cancel) => {
      workshop.abandon()
      player.stop_blowing()
    }
    none => play(event)
  }
}

fn play(event: KeyEvent) {
  // A breath mustn't work a control that the focus comes to while it goes on.
  if event.code == "Space" and event.repeat { return event.prevent_default() }
  if event.in_text_field or event.ctrl or event.meta or event.alt { return }
  if codes.find(event.code) is some(hole) {
    event.prevent_default()
    if not event.repeat { player.finger_by_key(hole) }
  } else if event.code == "Space" {
    // A checkbox has no other key.
    if is_on(browser.event_of(event.handle), "[type=checkbox]") { return }
    event.prevent_default()
    blow(event)
  } else if event.key == "Shift" and player.key_breath is not none {
    blow(event)
  }
}

pub fn release(event: KeyEvent) {
  if codes.find(event.code) is some(hole) {
    hand.release_key(hole)
  } else if event.code == "Space" {
    // Some browsers would otherwise press whichever button has the focus.
    if player.key_breath is not none { event.prevent_default() }
    player.blow_by_key(none)
  } else if event.key == "Shift" and player.key_breath is not none {
    blow(event)
  }
}

fn is_on(event: Event?, selector: Literal) -> Bool {
  event?.target?.as<Element>()?.matches(selector) == true
}

fn blow(event: KeyEvent) {
  player.blow_by_key(if event.shift { breath.hard } else { breath.normal })
}
