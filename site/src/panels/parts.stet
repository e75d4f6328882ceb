// Small pieces of markup that several panels use.
import icons { Icon }
import widgets/dialog
import ../paint/toppings
import ../rules/filling { Filling }
import ../words { Goal }

pub view Swatch(filling: Filling, is_missing: Bool = false) {
  colors = toppings.colors_of(filling)

  <span
    class="swatch"
    class.missing={is_missing}
    class.spread={not filling.comes_in_pieces()}
    style.background-color={colors.body}
    style.border-color={colors.edge}
  ></span>
}

// A dot for each filling that was ordered, which is a cross if this bite lacks it.
pub view Swatches(wanted: List<Filling>, missing: List<Filling>) {
  <span class="swatches" aria-hidden="true">
    for filling in wanted {
      <Swatch filling={filling} is_missing={missing.has(filling)}/>
    }
  </span>
}

pub view Stars(count: Int) {
  <span class="stars" role="img" aria-label="{count} of 3 stars">
    for star in 1..=3 { <Icon name={icons.star} class.earned={star <= count}/> }
  </span>
}

pub view Goals(goals: List<Goal>) {
  <ul class="goals">
    for goal in goals {
      <li class="goal-{goal.standing.name}">
        match goal.standing {
          :met => <Icon name={icons.circle_check} role="img" aria-label="Done"/>
          :unmet => <Icon name={icons.circle_x} role="img" aria-label="Not done"/>
          :unknown => <Icon name={icons.circle_dashed}/>
        }
        <span>{goal.title}</span>
        <small>{goal.detail}</small>
      </li>
    }
  </ul>
}

pub view TitledDialog(title: Str, on.close, children: view()) {
  <dialog.Dialog class="titled" aria-label={title} on.close={on.close()}>
    <header>
      <h2>{title}</h2>
      <button class="ghost icon" aria-label="Close" on.click={on.close()}>
        <Icon name={icons.x}/>
      </button>
    </header>
    children()
  </dialog.Dialog>
}
