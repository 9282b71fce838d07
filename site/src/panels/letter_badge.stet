// A sluice's letter, on a square of its gate's color so that it isn't taken for a note.
import ../picture/gates
import ../rules/letters { Letter }

pub view LetterBadge(letter: Letter) {
  <span class="letter" style.background-color={gates.color_of(letter)}>{letter.label}</span>
}
