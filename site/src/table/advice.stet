// The line above the crepe, which says what to do next.
import ../hands
import ../kitchen
import ../rules/bundle { Refusal }
import ../rules/choice { Obstacle }

pub live text: Text = if hands.obstacle is some(found) {
  if hands.chosen is none { explain(found.reason) } else { explain_change(found) }
} else if hands.preview is none {
  next_step()
} else if hands.chosen is not none {
  "Let go to leave the crease here."
} else {
  "Let go to fold, or drag back to cancel."
}

// This leaves out any drag, so it's only worked out again after a move.
live stars_if_turned = kitchen.order.stars_if_turned(kitchen.work.bundle)

table explain(reason: Refusal) -> Str {
  :misses_the_crepe => "That fold missed the crepe."
  :too_many_layers  => "That's too many layers to fold again."
}

// A change to the chosen fold can fail at a later one, so this says which.
fn explain_change(found: Obstacle) -> Text {
  "That can't be done: fold {found.fold_number} would {consequence(found.reason)}."
}

fn consequence(reason: Refusal) -> Text {
  match reason {
    :misses_the_crepe => "miss the crepe"
    :too_many_layers => "leave too many parts, over {bundle.most_layers}"
  }
}

fn next_step() -> Text {
  judged = hands.review
  if judged.stars() < 3 and @stars_if_turned > judged.stars() {
    return "Turning it over changes the bites, and would earn more stars."
  }

  if kitchen.work.fold_count() == 0 {
    return "Drag an edge over to fold it, or draw a line across from outside."
  }

  if judged.stars() == 3 { return "Something in every bite! Serve it while it's warm." }
  if hands.chosen is not none {
    return "Drag the crease to slide it, or a handle to swing it. The glowing side lifts."
  }

  if kitchen.chef_progress is some(made) {
    return "That's {made} of the chef's {kitchen.order.chef_folds.size} folds. Can you finish it?"
  }

  if not judged.fit.is_inside() {
    return "Keep folding until it fits the {judged.fit.cone.label}."
  }

  if not judged.is_clean() {
    return "It fits, but the stripes show filling on the outside."
  }

  "It fits, but the red bites will disappoint. Serve it, or choose a fold above to adjust it."
}
