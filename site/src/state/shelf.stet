// Where a whistle goes when it's off the bench: the browser's storage, or a link.
import browser
import router
import widgets/toasts
import ../rules/blueprint { Pattern }
import ../rules/whistle { Whistle }

// The whistle that was saved last is under `key`. Every whistle, newest first, is under `list_key`.
const key = "whistle"
const list_key = "whistles"

var has_warned = false

pub fn saved() -> Whistle? { blueprint.read(try Storage.get(:local, key)) }

// Every whistle that has been saved, newest first, apart from patterns that were never changed.
pub fn all_saved() -> List<Whistle> {
  blueprints()
    .filter(text => not Pattern.all.any(pattern => pattern.text == text))
    .filter_map(text => blueprint.read(text))
}

// This is read afresh each time, since another tab may have saved. The last one is missing from the
// list if it was saved before the page kept one.
fn blueprints() -> List<Text> {
  listed = (Storage.get(:local, list_key) else "").words().list().map(word => Text(word))
  last = Storage.get(:local, key) else return listed
  [last] + listed.filter(text => text != last)
}

// Nothing leaves the shelf but `replaces`, which is the version that this whistle was made from.
pub fn save(whistle: Whistle, replaces: Whistle?) {
  // The address no longer describes this whistle, and a reload mustn't bring the linked one back.
  if router.query(key) is not none { router.replace("?") }
  (newest, outdated) = (blueprint.write(whistle), replaces.map(it => blueprint.write(it)))
  kept = [newest] + blueprints().filter(text => text != newest and text != outdated)

  // The list goes first, so that the last whistle is never overwritten until it's in there.
  is_saved = Storage.set(:local, list_key, kept.join(" ")) and Storage.set(:local, key, newest)
  if not is_saved and not @has_warned {
    @has_warned = true
    toasts.show("This browser won't save your whistle. Copy a link to keep it.", kind: :warning)
  }
}

pub fn linked() -> Whistle? {
  found = blueprint.read(try router.query(key))
  if found is none {
    toasts.show("The whistle in that link is damaged.", kind: :error)
  }

  found
}

pub action copy_link(whistle: Whistle) {
  skip if running

  link = "{window.location.origin}{window.location.pathname}?{key}={blueprint.write(whistle)}"
  if await Clipboard.write(link) {
    toasts.show("A link to your whistle has been copied.", kind: :success)
  } else {
    toasts.show("Copy this link by hand: {link}", duration: 0s)
  }
}
