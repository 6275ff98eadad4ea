// The whistle that's on the bench, and the changes that can be made to it.
import widgets/toasts
import ../rules/chart { Tolerance }
import ../rules/whistle { Hole, Position, Radius, Refusal, Whistle }

// A plain tube of this length sounds D5, as the commonest tin whistle does.
const first_length = 2655

pub var current = Whistle.plain(first_length)
pub var selected: Size? = none
pub var bit_radius: Radius = 32
pub var tolerance: Tolerance = 25

pub live trials = chart.try_every_fingering(@current)
pub live entries = chart.entries(@trials, @tolerance)

table explain(refusal: Refusal) -> Str {
  :no_fingers_left => "Seven holes is the most. Plug one to drill another."
  :off_the_tube    => "A hole has to fit on the bare brass."
  :too_close       => "That's too close to another hole."
}

pub fn drill(position: Int) {
  hole = hole_at(position)
  @selected = @current.drill(hole) catch refusal {
    toasts.show(explain(refusal), kind: :warning)
    return
  }
}

// The hole that the bit would make. A position beyond the tube is left for the whistle to refuse.
pub fn hole_at(position: Int) -> Hole {
  Hole { position: Position.of(position) else 0, radius: @bit_radius }
}

pub fn set_tolerance(cents: Tolerance) { @tolerance = cents }
