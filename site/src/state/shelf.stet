// Where a whistle goes when it's off the bench: the browser's storage, or a link.
import browser
import router
import widgets/toasts
import ../rules/blueprint
import ../rules/collection { Collection, Item }
import ../rules/whistle { Whistle }

// The whistle that the page opens with is under `key`, and the collection is under `list_key`.
const key = "whistle"
const list_key = "whistles"

var has_warned = false

pub fn saved() -> Whistle? { blueprint.read(try Storage.get(:local, key)) }

// Every shape that has been saved, newest first.
pub fn all_saved() -> List<Whistle> { load().shapes().filter_map(shape => blueprint.read(shape)) }

pub fn items_like(whistle: Whistle) -> List<Item> { load().with_shape(blueprint.write(whistle)) }

// This is read afresh each time, since another tab may have saved.
fn load() -> Collection {
  collection.read(Storage.get(:local, list_key) else "", Storage.get(:local, key))
}

// Saves a whistle that was last saved as `earlier`, and returns what it's now saved as.
pub fn save(whistle: Whistle, earlier: [Item]) -> List<Item> {
  var kept = load()
  items = kept.save(blueprint.write(whistle), earlier)
  if store_or_warn(kept, whistle) { items } else { earlier }
}

// Has the page open with this whistle, without making it one of the saved ones.
pub fn open_with(whistle: Whistle) { _ = store_or_warn(load(), whistle) }

// Returns false, and changes nothing, if the browser won't store the removal.
pub fn throw_away(items: [Item], then_open_with: Whistle) -> Bool {
  var kept = load()
  kept.throw_away(items)
  if not store(kept, then_open_with) {
    toasts.show(
      "This browser won't save the removal, so you still have this whistle.",
      kind: :error,
    )
    return false
  }

  toasts.show("That whistle has been thrown away. Undo brings it back.")
  true
}

fn store_or_warn(kept: Collection, last: Whistle) -> Bool {
  is_saved = store(kept, last)
  if not is_saved and not @has_warned {
    @has_warned = true
    toasts.show("This browser won't save your whistle. Copy a link to keep it.", kind: :warning)
  }

  is_saved
}

// Stores both or neither. The list goes first, so that the last whistle is never overwritten until
// it's in there.
fn store(kept: Collection, last: Whistle) -> Bool {
  // The address no longer describes this whistle, and a reload mustn't bring the linked one back.
  if router.query(key) is not none { router.replace("?") }
  before = Storage.get(:local, list_key)
  if not Storage.set(:local, list_key, kept.write()) { return false }
  if Storage.set(:local, key, blueprint.write(last)) { return true }
  _ = Storage.set(:local, list_key, before)
  false
}

pub fn linked() -> Whistle? {
  found = blueprint.read(try router.query(key))
  if found is none {
    toasts.show("The whistle in that link is damaged.", kind: :error)
  }

  found
}

pub action copy_link(whistle: Whistle) {
  skip if running

  link = "{window.location.origin}{window.location.pathname}?{key}={blueprint.write(whistle)}"
  if await Clipboard.write(link) {
    toasts.show("A link to your whistle has been copied.", kind: :success)
  } else {
    toasts.show("Copy this link by hand: {link}", duration: 0s)
  }
}
