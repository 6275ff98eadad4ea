// A table of every fingering, including those that didn't make the chart.
import fields
import extra/data_table { column }
import ../rules/chart { Trial }
import ../rules/fingering { Fingering, oddness, spelled, spoken }
import ../rules/pitch { Pitch, cents_from, nearest_note }
import ../state/charting
import ../state/performer

// The table draws `holes`, which is the fingering as ● and ○.
data Row {
  fingering: Fingering,
  holes: Text,
  note: Text,
  cents: Int,
  pitch: Pitch,
  overblown: Pitch,
  kind: Text,
  charted: Text,
}

pub Row is fields.Fields

fn row_for(trial: Trial, is_charted: Bool) -> Row {
  Row {
    fingering: trial.fingering,
    holes: spelled(trial.fingering),
    note: pitch.name(trial.pitch),
    cents: cents_from(nearest_note(trial.pitch), trial.pitch),
    pitch: trial.pitch,
    overblown: trial.overblown,
    kind: if oddness(trial.fingering) > 0 { "Odd" } else { "Plain" },
    charted: if is_charted { "Yes" } else { "No" },
  }
}

pub view Catalog() {
  var is_open = false

  <section class="catalog" aria-label="Every fingering">
    <header class="masthead">
      <hgroup>
        <h2>"Every fingering"</h2>
        <p>"Hear the ones that fall between the notes, too."</p>
      </hgroup>
      <button class="small" aria-expanded={@is_open} on.click={@is_open = not @is_open}>
        if @is_open { "Hide the list" } else { "Show the list" }
      </button>
    </header>
    if @is_open { <Listing/> }
  </section>
}

view Listing() {
  live charted = charting.entries(:lower).filter_map(entry => entry.trial)
  live rows = charting.trials.map(trial => row_for(trial, @charted.has(trial)))
  live columns = [
    column("holes", "Fingering", sortable: false),
    column("note", "Note", sortable: false, filter: true),
    column("cents", "Tuning", numeric: true),
    column("pitch", "Frequency", numeric: true),
    column("overblown", "Blown hard", numeric: true),
    column("kind", "Kind", filter: true),
    column("charted", "Charted", filter: true),
  ]
  live table = data_table.table(@rows, row => "id{row.holes}", @columns, default_sort: "pitch")

  <div class="listing">
    <div class="row filters">
      for filtered in @columns.filter(it => it.filter) key filtered.field {
        <data_table.Filter table={@table} field={filtered.field}/>
      }
    </div>
    <data_table.Table table={@table} label="Fingerings">
      view cell(row, field) {
        match field {
          "holes" => <button
            class="small holes"
            aria-label={spoken(row.fingering)}
            on.click={performer.puff(row.fingering, :lower)}
          >
            if row.fingering.is_empty() { "No holes" } else { {row.holes} }
          </button>
          "cents" => "{pitch.tuning(row.pitch)}"
          "pitch" => "{pitch.in_hertz(row.pitch)}"
          "overblown" => <button
            class="small overblown"
            aria-label="{pitch.describe(row.overblown)} {spoken(row.fingering, :upper)}"
            on.click={performer.puff(row.fingering, :upper)}
          >
            {pitch.describe(row.overblown)}
          </button>
          else => "{@table.cell_text(row, field)}"
        }
      }
    </data_table.Table>
    <data_table.Footer table={@table}/>
    <small class="muted">
      "Click a pitch under Blown hard to hear it. The other columns are for normal breath."
    </small>
  </div>
}
