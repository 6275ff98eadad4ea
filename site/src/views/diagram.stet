// A fingering, drawn in the color that --ink has around it, and spoken.
import ../rules/acoustics { Register }
import ../rules/fingering

pub view Diagram(covered: List<Bool>, register: Register) {
  <span class="diagram" role="img" aria-label={fingering.spoken(covered, register)}>
    for hole, is_covered in covered key hole {
      <span class="dot" class.covered={is_covered}></span>
    }
  </span>
}
