// The sheet of the tune that's being learned. It's drawn just above the finger keys.
import icons { Icon }
import page
import ../rules/fingering { oddness, spoken }
import ../rules/pitch { note_name }
import ../rules/tunes { Arrangement, Step, Tune }
import ../state/lesson
import ../state/player
import ./diagram { Diagram }
import ./songbook { PreferenceSwitch }

const praise = "You played it!"

pub fn open(tune: Tune) {
  lesson.open(tune)
  Window.focus("sheet")
  Window.scroll("notes", 0, 0)
  bring_into_view()
}

// The finger keys are beside the mouth on a wide screen, and between these two on a narrow one.
fn bring_into_view() {
  Window.scroll_into_view("mouth")
  Window.scroll_into_view("sheet")
}

fn close(tune: Tune) {
  Window.focus("tune-{tune.name}")
  lesson.close()
}

// A note's number makes it news even when it's the same as the last.
fn announcement(arrangement: Arrangement, mark: Size) -> Text {
  match arrangement {
    :lacking(notes) => songbook.needs(notes)
    :playable(steps) => {
      step = steps.get(mark) else return praise
      blown = if step.grip.register == :upper { "blown hard" } else { "blown normally" }
      "{note_name(step.note)} {spoken(step.grip.fingering)}, {blown}, note {mark + 1} of {steps.size}"
    }
  }
}

pub view Sheet() {
  // This is always there, since a screen reader only tells of changes to one that it knows of.
  <p id="lesson-news" class="sr-only" role="status">
    if lesson.arrangement is some(arrangement) { {announcement(arrangement, lesson.mark)} }
  </p>
  if lesson.tune is some(tune) and lesson.arrangement is some(arrangement) {
    <OpenSheet tune={tune} arrangement={arrangement}/>
  }
}

view OpenSheet(tune: Tune, arrangement: Arrangement) {
  // The note that has just been played goes to the left edge, which leaves room for those to come.
  task follow_mark {
    restart on lesson.mark, arrangement

    await next_draw()
    if lesson.mark == 0 { return Window.scroll("notes", 0, 0) }
    if page.rect("#notes li") is some(first)
        and page.rect("#notes li:nth-child({lesson.mark})") is some(played) {
      Window.scroll("notes", (played.x - first.x).to_int_clamped(), 0)
    }

    // Moving the pad under the pointer would change the breath.
    await until player.pointer_breath is none
    bring_into_view()
  }

  <section id="sheet" aria-label="The sheet of {tune.title}" tabindex="-1">
    <header>
      <hgroup>
        <h2>{tune.title}</h2><p>"Play the marked note."</p><p>"+ means blow hard."</p>
      </hgroup>
      <PreferenceSwitch/>
      <button class="small icon" aria-label="Close the sheet" on.click={close(tune)}>
        <Icon name={icons.x}/>
      </button>
    </header>
    match arrangement {
      :playable(steps) if lesson.mark == steps.size => <div class="message">
        <strong>{praise}</strong>
        <button class="small" on.click={open(tune)}>
          <Icon name={icons.rotate_ccw}/>"Start again"
        </button>
      </div>
      :playable(steps) => <ol id="notes" aria-label="Notes">
        for index, step in steps key index { <SheetNote index={index} step={step}/> }
      </ol>
      :lacking(notes) => <div class="message">
        <Icon name={icons.lock}/>
        <strong>{songbook.needs(notes)}</strong>
      </div>
    }
  </section>
}

view SheetNote(index: Size, step: Step) {
  <li
    class.odd={oddness(step.grip.fingering) > 0}
    class.played={index < lesson.mark}
    aria-current={index == lesson.mark}
  >
    <strong>
      {note_name(step.note)}
      if step.grip.register == :upper { <span aria-hidden="true">"+"</span> }
    </strong>
    // As on a card, the holes are read last, so that their numbers don't run into the beats.
    <small>{step.beats.with_noun("beat", "beats")}</small>
    <Diagram covered={step.grip.fingering} register={step.grip.register}/>
  </li>
}
