// Plays random sessions on the page and on a plain model of it, and compares them at each step.
import random
import test_tabs { css }
import ./geometry/plane { Line }
import ./player { Player }
import ./rules/folding { Folding, Move }
import ./rules/menu
import ./rules/refolding { are_near, refold }
import ./rules/samples { fold }
import ./table/handles { Handles }
import ./words

with test_tabs

type Press =
  | hint
  | turn_over
  | undo
  | redo
  | unfold
  | serve
  | swap_order
  | reload
  | choose
  | slide
  | swing
  | remove
  | escape

// Most presses are hints, so that a session often gets as far as serving.
const folding_presses: List<Press> =
  Press.all[..8].list() + [Press.hint, :hint, :hint, :undo, :serve]

const adjusting_presses: List<Press> =
  Press.all + [Press.choose, :slide, :slide, :swing, :swing, :undo, :undo, :redo, :turn_over]

// A turn or an adjustment goes another way than the chef, so the next hint starts again.
const straying_presses: List<Press> = [
  Press.hint,
  :hint,
  :hint,
  :hint,
  :turn_over,
  :turn_over,
  :slide,
  :remove,
  :undo,
  :redo,
  :unfold,
]

// `adjusted` is the position of the fold that was slid or swung to get here. `replaced` has the
// moves of the bundle that's kept from before Hint started again.
data Stage { moves: List<Move> = [], adjusted: Int? = none, replaced: List<Move> = [] }

// `timeline` has every stage that Undo or Redo can reach, and `now` is a position in it. `left`
// has the stage that each order was at when it was last put aside.
data Model {
  order: Int = 0,
  timeline: List<Stage> = [Stage {}],
  now: Int = 0,
  chosen: Int? = none,
  best: Map<Int, Int> = Map(),
  left: Map<Int, Stage> = Map(),
}

fn Model.moves(self) -> List<Move> { @timeline[@now].moves }

fn Model.go_to(edit self, moves: [Move], adjusted: Int? = none) {
  replaced: List<Move> = if moves.is_empty() { [] } else { @timeline[@now].replaced }
  @timeline.truncate(@now + 1)
  @timeline.push(Stage { moves, adjusted, replaced })
  @now += 1
  @chosen = adjusted
}

// Undo then takes the order's moves back one at a time, and then those of the bundle that Hint
// replaced. There's nothing to redo.
fn Model.come_back_to(edit self, order: Int) {
  @left[@order] = @timeline[@now]
  Stage { moves, replaced, .. } = (@left.get(order) else Stage {})
  @timeline = List.filled_by(replaced.size + 1, count => Stage { moves: replaced[..count] })
    + List.filled_by(moves.size, last => Stage { moves: moves[..=last], replaced })
  (@order, @now, @chosen) = (order, @timeline.size - 1, none)
}

fn Model.after(self, count: Int) -> Folding {
  Folding.replay(menu.orders[@order].crepe, @moves()[..count]) else panic("these have been made")
}

fn Model.work(self) -> Folding { @after(@moves().size) }

fn Model.adjust(edit self, press: Press) {
  at = @chosen else return
  :fold(crease) = @moves()[at] else panic("only a fold is chosen")
  changed: Line? = match press {
    :slide => crease.slid(1.0)
    :swing => crease.swung(Handles(crease, @after(at).bundle).middle(), 1.0)
    else => none
  }

  :made(next) = refold(@work(), at, changed) else return
  @go_to(next.moves, adjusted: if changed is none { none } else { at })
}

fn Model.press(edit self, press: Press) {
  moves = @moves()
  asked = menu.orders[@order]
  chefs = asked.chef_folds.map(crease => Move.fold(crease))
  match press {
    :hint => if not chefs.starts_with(moves) {
      @go_to(chefs[..1])
      @timeline[@now].replaced = moves
    } else if moves.size < chefs.size {
      @go_to(chefs[..moves.size + 1])
    }
    :turn_over => @go_to(moves + [Move.turn_over])
    :undo => if @now > 0 {
      if @timeline[@now].adjusted != @chosen { @chosen = none }
      @now -= 1
    }
    :redo => if @now < @timeline.size - 1 {
      @now += 1
      if @timeline[@now].adjusted != @chosen { @chosen = none }
    }
    :unfold => if not moves.is_empty() { @go_to([]) }
    :serve => {
      judged = asked.review(@work().bundle)
      @best[@order] = max(@best.get(@order) else 0, judged.stars())
      if judged.fit.is_inside() { @chosen = none }
    }
    :swap_order => @come_back_to(6 - @order)
    :reload => @come_back_to(@order)
    :choose => {
      folds = List.filled_by(moves.size, at => Int(at)).filter(at => moves[at] is :fold(_))
      @chosen = folds.first_where(at => at > (@chosen else -1)) else folds.first()
    }
    :slide | :swing | :remove => @adjust(press)
    :escape => @chosen = none
  }
}

fn press_on_page(cook: Player, press: Press, next_title: Str) {
  tab = cook.tab
  match press {
    :hint => tab.press("h")
    :turn_over => tab.press("t")
    :undo => tab.press("ctrl+z")
    :redo => tab.press("ctrl+shift+z")
    :unfold => if tab.is_enabled("Unfold") { tab.click("Unfold") }
    :serve => {
      tab.press("s")
      if tab.is_visible("Skip to the end") {
        tab.click("Skip to the end")
        tab.click("Back to the table")
      }
    }
    :swap_order => cook.choose(next_title)
    :reload => tab.reload()
    :choose => tab.press("n")
    :slide => tab.press("l")
    :swing => tab.press("e")
    :remove => tab.press("r")
    :escape => tab.press("escape")
  }
}

fn play(edit model: Model, cook: Player, press: Press) {
  model.press(press)
  asked = menu.orders[model.order]
  press_on_page(cook, press, asked.title)

  // The model rounds differently, so it goes on from the page's figures once they're seen to agree.
  kept = cook.kept_work().moves
  if press is :slide | :swing | :remove {
    expect are_near(kept, model.moves())
    model.timeline[model.now].moves = kept
  }

  expect kept == model.moves()
  work = model.work()
  judged = asked.review(work.bundle)
  expect cook.title().starts_with(asked.title)
  expect cook.listed().map(name => name == "Turn") == kept.map(move => move == :turn_over)
  if model.chosen is some(at) {
    expect cook.chosen() == "Fold {model.after(at + 1).fold_count()}"
  } else {
    expect cook.has_folds(kept.count(move => move != :turn_over)) and cook.chosen() is none
  }

  expect cook.goals() == words.goals(asked, judged).map(goal => goal.detail)
  if judged.fit.is_inside() {
    expect cook.tab.texts(css(".bites small")) == judged.tastes.map(words.bite_summary)
  }

  if not cook.advice().starts_with("That can't be done") {
    expect cook.advice().starts_with("Turning it over")
      == (asked.review(work.bundle.turned_over()).stars() > judged.stars())
  }

  expect cook.tab.is_enabled("Serve") == judged.fit.is_inside()
  expect cook.tab.is_enabled("Undo") == (model.now > 0)
  expect cook.tab.is_enabled("Redo") == (model.now < model.timeline.size - 1)
  expect cook.total() == "{model.best.values().sum()} of 24"
}

// A session in Chromium takes seconds, so there are a few long ones and not hundreds of short ones.
test "the ticket, the tools and the score always describe what's on the table" {
  set_time_limit(360s)
  cook = Player()
  var model = Model {}, rng = random.new(each(0..3))
  for _ in 0..60 {
    play(edit model, cook, folding_presses[rng.below(folding_presses.size)])
  }

  expect model.best.values().sum() > 0
}

test "the ticket, the tools and the score describe the finished bundle, however it's adjusted" {
  set_time_limit(360s)
  var cook = Player(), model = Model {}, rng = random.new(each(0..4)), adjustments = 0

  // This fits its cone, and has folds on both sides of a turn.
  cook.resume("The Usual", [fold(0, 0), :turn_over, fold(90, 0), fold(45, -106)])
  model.timeline = [Stage { moves: cook.kept_work().moves }]
  model.come_back_to(0)
  for press in [Press.choose, :slide, :swing] { play(edit model, cook, press) }
  for _ in 0..60 {
    // A fold has to be chosen before it can be adjusted, and most other presses leave it.
    if model.chosen is none and rng.below(3) > 0 { play(edit model, cook, :choose) }
    press = adjusting_presses[rng.below(adjusting_presses.size)]
    adjustments += Int(model.chosen is not none and press is :slide | :swing | :remove)
    play(edit model, cook, press)

    // Another order starts with nothing to adjust.
    while model.work().fold_count() == 0 { play(edit model, cook, :hint) }
  }

  expect adjustments >= 8
}

test "whatever is done around a hint, Undo reaches every bundle that should have been kept" {
  set_time_limit(360s)
  cook = Player()
  var model = Model {}, rng = random.new(each(0..3)), restarts_kept = 0
  for _ in 0..5 {
    for _ in 0..6 {
      press = straying_presses[rng.below(straying_presses.size)]
      if press is :slide | :remove { play(edit model, cook, :choose) }
      play(edit model, cook, press)
    }

    if rng.below(2) == 0 {
      play(edit model, cook, :reload)
    } else {
      for _ in 0..2 { play(edit model, cook, :swap_order) }
    }

    restarts_kept += Int(not model.timeline[model.now].replaced.is_empty())
    steps = model.now
    for _ in 0..steps { play(edit model, cook, :undo) }
    for _ in 0..steps - rng.below(2) { play(edit model, cook, :redo) }
  }

  expect restarts_kept > 0
}
