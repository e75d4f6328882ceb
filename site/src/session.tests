// Plays random sessions on the page and on a plain model of it, and compares them at each step.
import random
import test_tabs { css }
import ./player { Player }
import ./rules/bundle { Bundle }
import ./rules/menu
import ./words

with test_tabs

type Press = hint | turn_over | undo | redo | unfold | serve | swap_order | reload

// Most presses are hints, so that a session often gets as far as serving.
const presses: List<Press> = Press.all + [Press.hint, :hint, :hint, :undo, :serve]

// What has been done to the crepe: the number of one of the chef's folds, or none for a turn.
type Moves = List<Int?>

// `timeline` has every stage that Undo or Redo can reach, and `now` is a position in it. `left`
// has the moves that each order had when it was last put aside.
data Model {
  order: Int = 0,
  timeline: List<Moves> = [[]],
  now: Int = 0,
  best: Map<Int, Int> = Map(),
  left: Map<Int, Moves> = Map(),
}

fn Model.moves(self) -> Moves { @timeline[@now] }

fn Model.go_to(edit self, moves: Moves) {
  @timeline.truncate(@now + 1)
  @timeline.push(moves)
  @now += 1
}

// Undo then takes the order's moves back one at a time, and there's nothing to redo.
fn Model.come_back_to(edit self, order: Int) {
  @left[@order] = @moves()
  moves = @left.get(order) else []
  @timeline = List.filled_by(moves.size + 1, count => moves[..count].list())
  (@order, @now) = (order, moves.size)
}

fn Model.bundle(self) -> Bundle {
  asked = menu.orders[@order]
  var folded = Bundle(asked.crepe)
  for move in @moves() {
    folded = if move is some(number) {
      folded.folded(asked.chef_folds[number])
    } else {
      folded.turned_over()
    }
  }

  folded
}

fn Model.press(edit self, press: Press) {
  moves = @moves()
  match press {
    :hint => if moves.has(none) {
      @go_to([0])
    } else if moves.size < menu.orders[@order].chef_folds.size {
      @go_to(moves + [moves.size])
    }
    :turn_over => @go_to(moves + [none])
    :undo => @now = max(@now - 1, 0)
    :redo => @now = min(@now + 1, @timeline.size - 1)
    :unfold => if not moves.is_empty() { @go_to([]) }
    :serve =>
      @best[@order] = max(@best.get(@order) else 0, menu.orders[@order].review(@bundle()).stars())
    :swap_order => @come_back_to(6 - @order)
    :reload => @come_back_to(@order)
  }
}

fn press_on_page(cook: Player, press: Press, next_title: Str) {
  tab = cook.tab
  match press {
    :hint => tab.press("h")
    :turn_over => tab.press("t")
    :undo => tab.press("ctrl+z")
    :redo => tab.press("ctrl+shift+z")
    :unfold => if tab.is_enabled("Unfold") { tab.click("Unfold") }
    :serve => {
      tab.press("s")
      if tab.is_visible("Skip to the end") {
        tab.click("Skip to the end")
        tab.click("Back to the table")
      }
    }
    :swap_order => cook.choose(next_title)
    :reload => tab.reload()
  }
}

// A session in Chromium takes seconds, so there are a few long ones and not hundreds of short ones.
test "the ticket, the tools and the score always describe what's on the table" {
  set_time_limit(180s)
  cook = Player()
  var model = Model {}, rng = random.new(each(0..3))
  for _ in 0..60 {
    press = presses[rng.below(presses.size)]
    model.press(press)
    asked = menu.orders[model.order]
    press_on_page(cook, press, asked.title)
    judged = asked.review(model.bundle())
    expect cook.tab.texts(css(".ticket h2"))[0].starts_with(asked.title)
    expect cook.has_folds(model.moves().count(move => move is not none))
    expect cook.tab.texts(css(".goals small"))
      == words.goals(asked, judged).map(goal => goal.detail)
    if judged.fit.is_inside() {
      expect cook.tab.texts(css(".bites small")) == judged.tastes.map(words.bite_summary)
    }

    expect cook.tab.is_enabled("Serve") == judged.fit.is_inside()
    expect cook.tab.is_enabled("Undo") == (model.now > 0)
    expect cook.tab.is_enabled("Redo") == (model.now < model.timeline.size - 1)
    expect cook.tab.texts(css(".total")) == ["{model.best.values().sum()} of 24"]
  }

  expect model.best.values().sum() > 0
}
