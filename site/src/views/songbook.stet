// The tunes, with which of them this whistle can play.
import icons { Icon }
import ../rules/pitch { Note, note_name }
import ../rules/tunes { Arrangement, Preference, Tune }
import ../state/performer
import ../state/player
import ../state/repertoire
import ./sheet

live playable_count =
  repertoire.arrangements.count(((_, arrangement)) => arrangement is :playable(_))

pub fn needs(notes: [Note]) -> Text { "Needs {notes.map(note => note_name(note)).join(", ")}" }

pub view Songbook() {
  <section class="songbook" aria-label="Tunes">
    <header class="masthead">
      <hgroup>
        <h2>"Tunes"</h2>
        <p>"Your whistle can play {@playable_count} of {Tune.all.size}."</p>
      </hgroup>
      <div class="row"><span class="muted">"Fingerings"</span><PreferenceSwitch/></div>
    </header>
    <ul>
      for (tune, arrangement) in repertoire.arrangements key tune {
        <li><Song tune={tune} arrangement={arrangement}/></li>
      }
    </ul>
  </section>
}

pub view PreferenceSwitch() {
  <div class="segmented" role="group" aria-label="Fingerings for tunes">
    for preference in Preference.all {
      <button
        class="small"
        aria-pressed={preference == repertoire.preference}
        on.click={repertoire.prefer(preference)}
      >
        {preference.label}
      </button>
    }
  </div>
}

// A sheet that's closed gives the focus back to its tune, which may have locked since.
view Song(tune: Tune, arrangement: Arrangement) {
  is_playing = performer.tune == tune

  match arrangement {
    :playable(steps) => {
      <button
        class="song plain"
        aria-pressed={is_playing}
        on.click={if is_playing { performer.stop() } else { player.listen_to(tune, steps) }}
      >
        <Icon name={if is_playing { icons.square } else { icons.play }}/>
        <strong>{tune.title}</strong>
        " "
        <small>
          if is_playing { "Stop" } else { "Hear it" }
        </small>
      </button>
      <button
        id="tune-{tune.name}"
        class="learn plain"
        aria-label="Learn it: {tune.title}"
        on.click={sheet.open(tune)}
      >
        "Learn it"
      </button>
    }
    :lacking(notes) => <div id="tune-{tune.name}" class="song locked" tabindex="-1">
      <Icon name={icons.lock}/>
      <strong>{tune.title}</strong>
      " "
      <small>{needs(notes)}</small>
    </div>
  }
}
