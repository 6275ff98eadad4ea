// The fingering chart, with a card for each note.
import ../rules/acoustics { Register }
import ../rules/chart { Entry, Tolerance, Trial }
import ../rules/fingering { oddness }
import ../rules/pitch { Note, cents_from, nearest_note }
import ../state/charting
import ../state/hand
import ../state/performer
import ../state/player
import ./diagram { Diagram }

const tolerances: List<Tolerance> = [10, 25, 40]
const blanks_per_cell = 6

// The card whose other fingerings are listed.
var opened: (Register, Note)? = none

live has_emptied = @opened is some((register, note))
  and not charting.entries(register)
    .any(entry => entry.note == note and not entry.others.is_empty())

task close_empty_list {
  run while @has_emptied

  @opened = none
}

fn card_name(note: Note, register: Register) -> Text {
  if register == :upper { "{pitch.note_name(note)} blown hard" } else { pitch.note_name(note) }
}

// A card has a cell to itself, and blanks that come together share one.
fn in_cells(entries: [Entry]) -> List<List<Entry>> {
  var cells = List<List<Entry>>()
  for entry in entries {
    has_room = cells.last() is some(cell) and cell[0].trial is none and cell.size < blanks_per_cell
    if entry.trial is not none or not has_room { cells.push([]) }
    cells[cells.size - 1].push(entry)
  }

  cells
}

pub view ChartView() {
  <section id="blown-normally" class="chart" aria-label="Fingering chart">
    <header class="masthead">
      <hgroup><h2>"Fingering chart"</h2><Tally register={:lower}/></hgroup>
      <div class="row">
        <span class="muted" id="tolerance">"Close enough is"</span>
        <div class="segmented" role="group" aria-labelledby="tolerance">
          for cents in tolerances {
            <button
              class="small"
              aria-pressed={cents == charting.tolerance}
              on.click={charting.set_tolerance(cents)}
            >
              "±{cents}¢"
            </button>
          }
        </div>
      </div>
    </header>
    <Cards register={:lower}/>
  </section>
  <section id="blown-hard" class="chart" aria-label="Blown hard">
    <header class="masthead">
      <hgroup><h3>"Blown hard"</h3><Tally register={:upper}/></hgroup>
    </header>
    <Cards register={:upper}/>
    <p class="legend">
      "Click a note to hear it. ● is covered, and an odd fingering covers a hole below an open one. "
      "Each tick is a fingering, placed by its cents (¢), or hundredths of a semitone."
    </p>
  </section>
}

view Tally(register: Register) {
  charted = charting.entries(register).filter_map(entry => entry.trial)
  odd_count = charted.count(trial => oddness(trial.fingering) > 0)

  <p class="tally">
    "{charting.trials.size.with_noun("fingering", "fingerings")} tried · "
    "{charted.size.with_noun("note", "notes")} found · "
    <span class.odd-count={odd_count > 0}>"{odd_count} odd"</span>
  </p>
}

view Cards(register: Register) {
  <ol class="cards">
    for cell in in_cells(charting.entries(register)) key cell[0].note {
      <li class.stacked={cell.size > 1}>
        for entry in cell key entry.note {
          if entry.trial is some(trial) {
            <Card trial={trial} register={register}/>
            if not entry.others.is_empty() { <More entry={entry} register={register}/> }
          } else {
            <Blank note={entry.note} register={register}/>
          }
        }
      </li>
      if @opened == (register, cell[0].note) { <Others entry={cell[0]} register={register}/> }
    }
  </ol>
}

view More(entry: Entry, register: Register) {
  is_open = @opened == (register, entry.note)

  <button
    class="more plain"
    aria-label="{entry.others.size} more for {card_name(entry.note, register)}"
    aria-expanded={is_open}
    on.click={@opened = if is_open { none } else { (register, entry.note) }}
  >
    "{entry.others.size} more"
  </button>
}

view Others(entry: Entry, register: Register) {
  <li class="others">
    <p id="others-title">
      "Other fingerings for {card_name(entry.note, register)}, least odd first"
    </p>
    <ol class="cards" aria-labelledby="others-title">
      for trial in entry.others key fingering.spelled(trial.fingering) {
        <li><Card trial={trial} register={register}/></li>
      }
    </ol>
  </li>
}

view Card(trial: Trial, register: Register) {
  is_odd = oddness(trial.fingering) > 0
  sounded = trial.pitch_in(register)
  note = nearest_note(sounded)

  <button
    class="note-card plain"
    class.odd={is_odd}
    aria-current={register == player.last_register and trial.fingering == hand.fingers}
    on.click={performer.puff(trial.fingering, register)}
  >
    <strong>{pitch.name(sounded)}</strong>
    if is_odd { <span class="tag">"odd"</span> }
    <span class="figures">
      <span class="tuning">{pitch.tuning(sounded)}</span>
      " "
      <span>{pitch.in_hertz(sounded)}</span>
    </span>
    // This is drawn above the figures but read after them, so that no hole's number runs into
    // theirs.
    <Diagram covered={trial.fingering} register={register}/>
    <Ticks note={note} register={register} best={cents_from(note, sounded)}/>
  </button>
}

view Blank(note: Note, register: Register) {
  (other, advice) = match register {
    :lower => (Register.upper, "blow hard")
    :upper => (Register.lower, "blow normally")
  }

  <div class="note-card blank">
    <strong>{pitch.note_name(note)}</strong>
    if charting.entries(other).any(entry => entry.note == note and entry.trial is not none) {
      <span class="advice">{advice}</span>
    } else {
      <span class="sr-only">"has no fingering"</span>
    }
    <Ticks note={note} register={register} best={none}/>
  </div>
}

// Every fingering that's nearest to this note, on a strip from a quarter tone flat to one sharp.
view Ticks(note: Note, register: Register, best: Int?) {
  pitches = charting.trials.map(trial => trial.pitch_in(register))

  <svg class="ticks" viewBox="-52 0 104 16" preserveAspectRatio="none" aria-hidden="true">
    <rect x={-charting.tolerance} width={2 * charting.tolerance} height="16"/>
    for i, sounded in pitches.filter(it => nearest_note(it) == note) key i {
      x = cents_from(note, sounded)
      <line x1={x} x2={x} y1="4" y2="12"/>
    }
    if best is some(cents) { <line class="best" x1={cents} x2={cents} y2="16"/> }
  </svg>
}
