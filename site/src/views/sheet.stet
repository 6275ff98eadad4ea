// The sheet of the tune that's being learned. It's drawn just above the finger keys.
import icons { Icon }
import ../rules/breath
import ../rules/fingering { oddness }
import ../rules/pitch { note_name }
import ../rules/tunes { Step, Tune }
import ../state/lesson
import ./diagram { Diagram }
import ./songbook { PreferenceSwitch }

pub fn open(tune: Tune) {
  lesson.open(tune)
  Window.focus("sheet")
}

fn close(tune: Tune) {
  Window.focus("tune-{tune.name}")
  lesson.close()
}

pub view Sheet() {
  tune = lesson.tune else return
  arrangement = lesson.arrangement else return

  <section id="sheet" aria-label="The sheet of {tune.title}" tabindex="-1">
    <header>
      <h2>{tune.title}</h2>
      <PreferenceSwitch/>
      <button class="small icon" aria-label="Close the sheet" on.click={close(tune)}>
        <Icon name={icons.x}/>
      </button>
    </header>
    match arrangement {
      :playable(steps) => <ol id="notes" aria-label="Notes">
        for index, step in steps key index { <SheetNote step={step}/> }
      </ol>
      :lacking(notes) => <div class="message">
        <Icon name={icons.lock}/>
        <strong>{songbook.needs(notes)}</strong>
      </div>
    }
  </section>
}

view SheetNote(step: Step) {
  is_hard = step.grip.breath == breath.hard

  <li class.odd={oddness(step.grip.fingering) > 0}>
    <strong>
      {note_name(step.note)}
      if is_hard { <span aria-hidden="true">"+"</span> }
    </strong>
    // As on a card, the holes are read last, so that their numbers don't run into the beats.
    <small>{step.beats.with_noun("beat", "beats")}</small>
    <Diagram covered={step.grip.fingering} is_hard={is_hard}/>
  </li>
}
