// The page's title, and the commands that act on the whole whistle.
import icons { Icon }
import widgets/menus
import ../rules/blueprint { Pattern }
import ../rules/maker
import ../rules/pitch
import ../rules/whistle { Whistle }
import ../state/history
import ../state/shelf
import ../state/speaker
import ../state/workshop
import ./drawing { in_millimeters }

pub view Masthead() {
  <header class="masthead">
    <hgroup>
      <h1>"Drill Your Own Whistle"</h1>
      <p>"Make some holes, play it, and see which odd fingerings it allows."</p>
    </hgroup>
    <div class="row actions">
      <menus.Menu class="small">
        view label() { "Start from" <Icon name={icons.chevron_down}/> }
        for pattern in Pattern.all {
          <menus.MenuItem on.click={workshop.start_from(pattern.build())}>
            {pattern.title}
          </menus.MenuItem>
        }
        <SavedWhistles key={blueprint.write(workshop.current)}/>
      </menus.Menu>
      <button class="small" on.click={shelf.copy_link(workshop.current)}>
        <Icon name={icons.link}/>"Copy link"
      </button>
      <button
        class="ghost icon"
        aria-label="Undo"
        data-tip="Undo"
        disabled={not history.can_undo}
        on.click={workshop.step_back()}
      >
        <Icon name={icons.undo_2}/>
      </button>
      <button
        class="ghost icon"
        aria-label="Redo"
        data-tip="Redo"
        disabled={not history.can_redo}
        on.click={workshop.step_forward()}
      >
        <Icon name={icons.redo_2}/>
      </button>
      <button
        class="ghost icon"
        aria-label="Mute"
        data-tip="Mute"
        aria-pressed={speaker.is_muted}
        on.click={speaker.toggle_mute()}
      >
        <Icon name={if speaker.is_muted { icons.volume_x } else { icons.volume_2 }}/>
      </button>
    </div>
  </header>
}

// This appears each time that the menu opens, so it has what other tabs have saved, and afresh if
// Undo changes the whistle meanwhile.
view SavedWhistles() {
  var saved = shelf.all_saved()
  var can_throw_away = history.is_saved(workshop.current)
  live others = @saved.filter(whistle => whistle != workshop.current)

  <hr/>
  <menus.MenuItem disabled={not @can_throw_away} on.click={workshop.throw_away()}>
    "Throw this one away"
  </menus.MenuItem>
  if not @others.is_empty() { <hr/> }
  for i, whistle in @others key i {
    <menus.MenuItem on.click={workshop.start_from(whistle)}>{describe(whistle)}</menus.MenuItem>
  }
}

// Gives the notes that sound as the fingers are lifted in turn, as in "Yours, 265.5 mm: D5 E5".
fn describe(whistle: Whistle) -> Text {
  notes = List.filled_by(whistle.holes.size + 1, i => pitch.name(maker.pitch_at(whistle, i)))
  "Yours, {in_millimeters(whistle.length)}: {notes.reversed().join(" ")}"
}
