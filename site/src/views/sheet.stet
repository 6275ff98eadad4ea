// The sheet of the tune that's being learned. It's drawn just above the finger keys.
import icons { Icon }
import ../rules/breath
import ../rules/fingering { oddness, spoken }
import ../rules/pitch { note_name }
import ../rules/tunes { Arrangement, Step, Tune }
import ../state/lesson
import ./diagram { Diagram }
import ./songbook { PreferenceSwitch }

const praise = "You played it!"

pub fn open(tune: Tune) {
  lesson.open(tune)
  Window.focus("sheet")
}

fn close(tune: Tune) {
  Window.focus("tune-{tune.name}")
  lesson.close()
}

// A note's number makes it news even when it's the same as the last.
fn announcement(arrangement: Arrangement, mark: Size) -> Text {
  match arrangement {
    :lacking(notes) => songbook.needs(notes)
    :playable(steps) => {
      step = steps.get(mark) else return praise
      blown = if step.grip.breath == breath.hard { "blown hard" } else { "blown normally" }
      "{note_name(step.note)} {spoken(step.grip.fingering)}, {blown}, note {mark + 1} of {steps.size}"
    }
  }
}

pub view Sheet() {
  // This is always there, since a screen reader only tells of changes to one that it knows of.
  <p id="lesson-news" class="sr-only" role="status">
    if lesson.arrangement is some(arrangement) { {announcement(arrangement, lesson.mark)} }
  </p>
  if lesson.tune is some(tune) and lesson.arrangement is some(arrangement) {
    <OpenSheet tune={tune} arrangement={arrangement}/>
  }
}

view OpenSheet(tune: Tune, arrangement: Arrangement) {
  <section id="sheet" aria-label="The sheet of {tune.title}" tabindex="-1">
    <header>
      <h2>{tune.title}</h2>
      <PreferenceSwitch/>
      <button class="small icon" aria-label="Close the sheet" on.click={close(tune)}>
        <Icon name={icons.x}/>
      </button>
    </header>
    match arrangement {
      :playable(steps) if lesson.mark == steps.size => <div class="message">
        <strong>{praise}</strong>
        <button class="small" on.click={open(tune)}><Icon name={icons.rotate_ccw}/>"Start again"</button>
      </div>
      :playable(steps) => <ol id="notes" aria-label="Notes">
        for index, step in steps key index { <SheetNote index={index} step={step}/> }
      </ol>
      :lacking(notes) => <div class="message">
        <Icon name={icons.lock}/>
        <strong>{songbook.needs(notes)}</strong>
      </div>
    }
  </section>
}

view SheetNote(index: Size, step: Step) {
  is_hard = step.grip.breath == breath.hard

  <li class.odd={oddness(step.grip.fingering) > 0} class.played={index < lesson.mark} aria-current={index == lesson.mark}>
    <strong>
      {note_name(step.note)}
      if is_hard { <span aria-hidden="true">"+"</span> }
    </strong>
    // As on a card, the holes are read last, so that their numbers don't run into the beats.
    <small>{step.beats.with_noun("beat", "beats")}</small>
    <Diagram covered={step.grip.fingering} is_hard={is_hard}/>
  </li>
}
