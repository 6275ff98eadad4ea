// The fingering chart, with a card for each note.
import ../rules/chart { Entry, Tolerance, Trial }
import ../rules/fingering { oddness }
import ../rules/pitch { Note, cents_from, nearest_note }
import ../state/player
import ../state/workshop

const tolerances: List<Tolerance> = [10, 25, 40]

live charted = workshop.entries.filter_map(entry => entry.trial)
live odd_count = @charted.count(trial => oddness(trial.fingering) > 0)

pub view ChartView() {
  <section class="chart" aria-label="Fingering chart">
    <header class="masthead">
      <hgroup>
        <h2>"Fingering chart"</h2>
        <p class="tally">
          "{workshop.trials.size.with_noun("fingering", "fingerings")} tried · "
          "{@charted.size.with_noun("note", "notes")} found · "
          <span class.odd-count={@odd_count > 0}>"{@odd_count} odd"</span>
        </p>
      </hgroup>
      <div class="row">
        <span class="muted" id="tolerance">"Close enough is"</span>
        <div class="segmented" role="group" aria-labelledby="tolerance">
          for cents in tolerances {
            <button
              class="small"
              aria-pressed={cents == workshop.tolerance}
              on.click={workshop.set_tolerance(cents)}
            >
              "±{cents}¢"
            </button>
          }
        </div>
      </div>
    </header>
    <ol class="cards">
      for entry in workshop.entries key entry.note {
        <li>
          if entry.trial is some(trial) {
            <Card trial={trial}/>
          } else {
            <Blank note={entry.note}/>
          }
        </li>
      }
    </ol>
    <p class="legend">
      "Click a note to hear it. ● is covered, and an odd fingering covers a hole below an open one. "
      "Each tick is a fingering, placed by its cents (¢), or hundredths of a semitone."
    </p>
  </section>
}

view Card(trial: Trial) {
  is_odd = oddness(trial.fingering) > 0

  <button
    class="note-card plain"
    class.odd={is_odd}
    aria-current={trial.fingering == player.fingers}
    on.click={player.puff(trial.fingering)}
  >
    <strong>{pitch.name(trial.pitch)}</strong>
    if is_odd { <span class="tag">"odd"</span> }
    <span class="figures">
      <span class="tuning">{pitch.tuning(trial.pitch)}</span>
      " "
      <span>{pitch.in_hertz(trial.pitch)}</span>
    </span>
    // This is drawn above the figures but read after them, so that no hole's number runs into
    // theirs.
    <Diagram covered={trial.fingering}/>
    <Ticks
      note={nearest_note(trial.pitch)}
      best={cents_from(nearest_note(trial.pitch), trial.pitch)}
    />
  </button>
}

view Blank(note: Note) {
  <div class="note-card blank">
    <strong>{pitch.note_name(note)}</strong>
    <span class="sr-only">"has no fingering"</span>
    <Ticks note={note} best={none}/>
  </div>
}

view Diagram(covered: List<Bool>) {
  <span class="diagram" role="img" aria-label={fingering.spoken(covered)}>
    for hole, is_covered in covered key hole {
      <span class="dot" class.covered={is_covered}></span>
    }
  </span>
}

// Every fingering that's nearest to this note, on a strip from a quarter tone flat to one sharp.
view Ticks(note: Note, best: Int?) {
  <svg class="ticks" viewBox="-52 0 104 16" preserveAspectRatio="none" aria-hidden="true">
    <rect x={-workshop.tolerance} width={2 * workshop.tolerance} height="16"/>
    for i, trial in workshop.trials.filter(trial => nearest_note(trial.pitch) == note) key i {
      x = cents_from(note, trial.pitch)
      <line x1={x} x2={x} y1="4" y2="12"/>
    }
    if best is some(cents) { <line class="best" x1={cents} x2={cents} y2="16"/> }
  </svg>
}
