// Where a whistle goes when it's off the bench: the browser's storage, or a link.
import browser
import router
import widgets/toasts
import ../rules/blueprint
import ../rules/whistle { Whistle }

const key = "whistle"

var has_warned = false

pub fn saved() -> Whistle? { blueprint.read(try Storage.get(:local, key)) }

pub fn save(whistle: Whistle) {
  // The address no longer describes this whistle, and a reload mustn't bring the linked one back.
  if router.query(key) is not none { router.replace("?") }
  if not Storage.set(:local, key, blueprint.write(whistle)) and not @has_warned {
    @has_warned = true
    toasts.show("This browser won't save your whistle. Copy a link to keep it.", kind: :warning)
  }
}

pub fn linked() -> Whistle? {
  found = blueprint.read(try router.query(key))
  if found is none {
    toasts.show("The whistle in that link is damaged.", kind: :error)
  }

  found
}

pub action copy_link(whistle: Whistle) {
  skip if running

  link = "{window.location.origin}{window.location.pathname}?{key}={blueprint.write(whistle)}"
  if await Clipboard.write(link) {
    toasts.show("A link to your whistle has been copied.", kind: :success)
  } else {
    toasts.show("Copy this link by hand: {link}", duration: 0s)
  }
}
