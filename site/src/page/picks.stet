// What she has picked on the way to her next tape. None of it is saved.
import ../rules/answer { Label }

// The first wall of a pair, while she's choosing the second.
pub var wall: Int? = none

// The wall that she last tried to pair with it, if their lengths differ.
pub var misfit: Int? = none

// The tape that she has asked to use next.
pub var label: Label? = none

pub fn pick_wall(wall: Int) { @wall = wall }

// The first wall has been dropped already if trying the pair brought in another tab's draft.
pub fn mark_misfit(wall: Int) {
  if @wall is not none { @misfit = wall }
}

pub fn toggle_label(label: Label) {
  @label = if @label == label { none } else { label }
}

pub fn drop() {
  @wall = none
  @misfit = none
  @label = none
}
