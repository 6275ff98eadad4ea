// The chart of the whistle that's on the bench, and how close to a note is close enough.
import ../rules/acoustics { Register }
import ../rules/chart { Entry, Tolerance }
import ./workshop

pub var tolerance: Tolerance = 25

pub live trials = chart.try_every_fingering(workshop.current)
live normal_entries = chart.entries(@trials, :lower, @tolerance)
live hard_entries = chart.entries(@trials, :upper, @tolerance)

// One part of the chart.
pub fn entries(register: Register) -> List<Entry> {
  match register {
    :lower => @normal_entries
    :upper => @hard_entries
  }
}

pub fn set_tolerance(cents: Tolerance) { @tolerance = cents }
