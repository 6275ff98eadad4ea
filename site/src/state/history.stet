// The steps that Undo and Redo take, and which saved whistle each of them belongs to.
//
// Two saved whistles can have the same shape, so a shape doesn't say which one a change replaces.
// Each version's `owner` says that. A step that reshapes the whistle hands its owner on, whether
// it's made, undone or redone. Any other step goes to another whistle, which has its own.
import extra/undo
import ../rules/blueprint { Pattern }
import ../rules/collection { Item }
import ../rules/whistle { Whistle }
import ./shelf

// A whistle that's borrowed, such as a friend's, isn't saved until it's changed. For one of yours,
// `saved_as` is all that a change may replace on the shelf.
type Owner = borrowed | yours(saved_as: List<Item>)

type UndoStep = reshape | swap | throw_away

// `next_step` is the step that leads on from this version. The newest has none.
data Version { whistle: Whistle, owner: Owner, next_step: UndoStep? = none }

var now = as_opened()
var versions = undo.History<Version>.new()

// The whistle as the last step left it.
pub live settled = @now.whistle

pub live can_undo = @versions.can_undo()
pub live can_redo = @versions.can_redo()

fn as_opened() -> Version {
  whistle = shelf.saved() else Pattern.plain.build()
  items = shelf.items_like(whistle)
  Version { whistle, owner: if items.is_empty() { :borrowed } else { :yours(items) } }
}

fn saved_as() -> List<Item> {
  if @now.owner is :yours(items) { items } else { [] }
}

// This asks the shelf, since another tab may have changed the whistle or thrown it away.
pub fn is_saved(shown: Whistle) -> Bool {
  shelf.items_like(shown).any(item => saved_as().has(item))
}

pub fn reshape(whistle: Whistle) {
  if whistle == @now.whistle { return }
  take_step(:reshape, whistle, :yours(saved_as()))
  save()
}

// Picking the shape that's already on the bench stays with the whistle that's there.
pub fn start_from(whistle: Whistle) {
  if whistle != @now.whistle { take_step(:swap, whistle, :yours(shelf.items_like(whistle))) }
  save()
}

// A link is another whistle even if it has the shape of the one on the bench. Nothing is saved, so
// the page still opens with yours.
pub fn borrow(whistle: Whistle) { take_step(:swap, whistle, :borrowed) }

// Returns false, and changes nothing, if the browser won't store the removal.
pub fn throw_away() -> Bool {
  plain = Pattern.plain.build()
  if not shelf.throw_away(saved_as(), plain) { return false }
  take_step(:throw_away, plain, :yours([]))
  true
}

// Undo skips a step that leaves the same shape, since it would seem to do nothing.
fn take_step(step: UndoStep, whistle: Whistle, owner: Owner) {
  if whistle != @now.whistle { @versions.record(Version { ..@now, next_step: step }) }
  @now = Version { whistle, owner }
}

pub fn step_back() {
  last_owner = @now.owner
  if @versions.undo(edit @now) { arrive(@now.next_step, last_owner) }
}

pub fn step_forward() {
  step = @now.next_step else return
  if step == :throw_away and not shelf.throw_away(saved_as(), Pattern.plain.build()) { return }
  last_owner = @now.owner
  @versions.redo(edit @now)
  arrive(step, last_owner)
}

// The shelf has only the version that was saved last, which is the one that's just been left. So
// across a reshaping, the owner that was recorded is out of date, and that version's takes its
// place.
fn arrive(step: UndoStep?, last_owner: Owner) {
  if step == :reshape { @now.owner = last_owner }
  save()
}

fn save() {
  match @now.owner {
    :borrowed => shelf.open_with(@now.whistle)
    :yours(items) => @now.owner = :yours(shelf.save(@now.whistle, items))
  }
}
