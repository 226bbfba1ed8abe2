// What she has picked on the way to her next tape. None of it is saved.
import ../rules/answer { Label }

// The first wall of a pair, while she's choosing the second.
pub var wall: Int? = none

// The wall that she last tried to pair with it, if their lengths differ.
pub var misfit: Int? = none

// The tape that she has asked to use next.
pub var label: Label? = none

pub fn pick_wall(wall: Int) { @wall = wall }
pub fn mark_misfit(wall: Int) { @misfit = wall }

pub fn toggle_label(label: Label) { @label = if @label == label { none } else { label } }

pub fn drop() {
  @wall = none
  @misfit = none
  @label = none
}
