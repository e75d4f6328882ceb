// The row above the crepe, which lists the moves so that a fold can be chosen.
import browser
import icons { Icon }
import ../hands
import ../kitchen
import ../rules/folding
import ../screen
import ../tools

// Scrolls to the chosen fold, or else to the latest move. Only the list scrolls, and not the page.
fn reveal_current() {
  list = document.query_selector("ol#moves") else return
  current = list.children.get(hands.chosen else kitchen.work.moves.size - 1) else return
  item = current.as<HTMLElement>() else return
  (left, right) = (item.offset_left, item.offset_left + item.offset_width)
  list.scroll_left = min(max(list.scroll_left, F64(right - list.client_width)), F64(left))
}

pub view MoveList() {
  task follow_current {
    restart on hands.chosen, kitchen.work.moves.size, screen.size

    await next_draw()
    reveal_current()
  }

  // This takes the focus from a button that has gone.
  <div class="moves" tabindex="-1">
    if kitchen.work.moves.is_empty() {
      <p>"Your folds will be listed here, to adjust."</p>
    } else {
      <ol id="moves" aria-label="Moves">
        for at, move in kitchen.work.moves key at {
          <li>
            if move is :fold(_) {
              <button aria-pressed={hands.chosen == at} on.click={hands.choose(at)}>
                "Fold {folding.fold_number(kitchen.work.moves, at)}"
              </button>
            } else {
              <Icon name={icons.flip_horizontal_2}/>"Turn"
            }
          </li>
        }
      </ol>
    }
    if hands.chosen is not none {
      <button on.click={tools.remove_chosen()}>"Remove"</button>
      <button on.click={hands.leave()}>"Done"</button>
    }
  </div>
}
