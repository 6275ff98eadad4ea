// Where the mark is after each effort has lasted for its time.
fn mark_after(notes: List<Note>, efforts: [(Effort, Duration)]) -> Int {
  var practice = Practice(notes, 25), now = Clock.monotonic()
  for (effort, time) in efforts {
    practice.hear(effort, now)
    now += time
  }

  practice.hear(:resting, now)
  practice.mark
}

test "a note takes 0.2 seconds within the tolerance, at any pitches" {
  expect mark_after([74], [(:playing(7400), 199ms)]) == 0
  expect mark_after([74], [(:playing(7375), 100ms), (:playing(7425), 100ms)]) == 1
  expect mark_after([74], [(:playing(each(7374, 7426, 8600)), 9s)]) == 0
  expect mark_after([], [(:playing(7400), 1s)]) == 0
}

test "a repeated note needs a break, which the page can't make" {
  note: (Effort, Duration) = (:playing(7400), 1s)
  expect mark_after([74, 74], [note, (each(Effort.resting, Effort.playing(7426)), 0ms), note]) == 2
  expect mark_after([74, 74], [note, (each(Effort.helped, Effort.playing(7425)), 1s), note]) == 1
}

type Pick = Int where 0 <= it < 6
type Ticks = Int where 1 <= it <= 6

const choices: List<Effort> = [
  :resting, :helped, :playing(7400), :playing(7425), :playing(7426), :playing(7600),
]

// Searches a recording, which has an effort for every 50 ms, for each of the notes in turn.
fn notes_found(notes: [Note], recording: [Effort]) -> Int {
  var at = 0
  for i, note in notes {
    hits = recording.map(effort => effort is :playing(pitch) and (pitch - 100 * note).abs() <= 25)
    if i > 0 and notes[i - 1] == note {
      while at < hits.size and (hits[at] or recording[at] == :helped) { at += 1 }
    }

    while at + 4 <= hits.size and hits[at..at + 4].has(false) { at += 1 }

    if at + 4 > hits.size { return i }
    at += 4
  }

  notes.size
}

test "the mark is where a search of the whole recording puts it" (
  tune: List<Bool>,
  run: List<(Pick, Ticks)>,
) {
  notes = tune.map(is_low => if is_low { 74 } else { 76 })
  recording = run.flat_map(((pick, ticks)) => List.filled(ticks, choices[pick]))
  wanted = notes_found(notes, recording)
  expect mark_after(notes, run.map(((pick, ticks)) => (choices[pick], 50ms * ticks))) == wanted
  expect mark_after(notes, recording.map(effort => (effort, 50ms))) == wanted
}
