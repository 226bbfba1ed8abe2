// A tape's letter, on a disc of its color.
import ../rules/answer { Label }

pub view TapeChip(label: Label) {
  <span class="tape-chip" style.background-color={label.color}>{label.letter}</span>
}
