// A fingering, drawn in the color that --ink has around it, and spoken.
import ../rules/fingering

pub view Diagram(covered: List<Bool>, is_hard: Bool) {
  <span class="diagram" role="img" aria-label={fingering.spoken(covered, is_hard: is_hard)}>
    for hole, is_covered in covered key hole {
      <span class="dot" class.covered={is_covered}></span>
    }
  </span>
}
