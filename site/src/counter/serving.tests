import test_tabs { becomes_true, css, wait }
import ../geometry/plane { point }
import ../paint/eating
import ../paint/toppings
import ../player { Player, hex, is_batter }
import ../rules/filling { Filling }
import ../rules/folding { Move }
import ../rules/samples { eighth, fold }
import ./origins

with test_tabs

fn serve_an_eighth(is_animated: Bool = false) -> Player {
  var cook = Player(is_animated: is_animated)
  cook.tab.set_frame_rate(10)
  cook.fold_in_eighths()
  cook.tab.click("Serve")
  cook
}

fn tally(cook: Player) -> Text { cook.tab.texts(css(".tally"))[0] }

// Whether there's crepe at a spot that's measured from the tip of the cone in the customer's hand.
fn has_crepe_at(cook: Player, x: F64, y: F64) -> Bool {
  color = cook.scene_color_at(eating.resting_tip + point(x, y))
  is_batter(color) and color.b < 160
}

test "a crepe that doesn't fit can't be served" { expect Player().tab.is_disabled("Serve") }

test "the customer eats one bite at a time, from the top left, and remarks on each" {
  cook = serve_an_eighth()
  expect cook.speech() == "How neat! I can't wait."
    and tally(cook) == "0 of 13 pieces of banana eaten"
  expect has_crepe_at(cook, -40.0, -128.0)
  wait(1500ms)
  expect cook.tab.count(css(".bites li")) == 1
  expect not has_crepe_at(cook, -40.0, -128.0) and has_crepe_at(cook, 40.0, -128.0)
  wait(4s)
  expect cook.speech() == "Cream would have been nice."
  expect cook.tab.texts(css(".faulty .bite-number")) == ["3"]
  wait(10s)
  expect cook.tab.count(css(".bites li")) == 6 and tally(cook) == "13 of 13 pieces of banana eaten"
  expect cook.speech() == "Not bad at all. It was one thing short of perfect."
}

test "skipping in the middle of a bite eats the rest once" {
  cook = serve_an_eighth(is_animated: true)
  wait(1700ms)
  cook.tab.click("Skip to the end")
  wait(3s)
  expect cook.tab.count(css(".bites li")) == 6 and tally(cook) == "13 of 13 pieces of banana eaten"
}

test "a double click on Serve doesn't skip the meal" {
  var cook = Player()
  cook.fold_in_eighths()
  cook.tab.double_click("Serve")
  expect cook.tab.is_visible("Skip to the end")
}

test "going back in the middle keeps the folds, and serving again starts from the first bite" {
  cook = serve_an_eighth()
  wait(4s)
  cook.tab.click("Back to the table")
  wait(20s)
  expect cook.has_folds(3)
  cook.tab.click("Serve")
  expect cook.tab.count(css(".bites li")) == 0 and cook.tab.is_visible("Skip to the end")
}

test "a mess is the first thing that the customer mentions" {
  var cook = Player()
  cook.tab.click("Turn over")
  cook.fold_in_eighths()
  cook.tab.click("Serve")
  expect cook.speech().starts_with("What a mess! There's ")
}

// The filling that's smudged right of the mouth as we see it, left of it, and under it.
fn smudges(cook: Player) -> List<Filling?> {
  [point(-75.0, 25.0), point(-139.0, 19.0), point(-99.0, 39.0)].list().map(spot => {
    color = hex(cook.scene_color_at(spot))
    Filling.all.first_where(filling => toppings.colors_of(filling).body == color)
  })
}

test "from the first bite on, the customer's face has a smudge of each filling that's outside" {
  cook = Player.serving("The Usual", [Move.turn_over] + eighth)
  wait(1300ms)
  expect smudges(cook) == [none, none, none]
  wait(200ms)
  expect smudges(cook) == [:cream, :banana, none]
  wait_for_verdict(cook)
  expect smudges(cook) == [:cream, :banana, none]
}

test "the verdict has a star for each goal that was met" {
  cook = serve_an_eighth()
  cook.tab.click("Skip to the end")
  expect cook.stars() == "2 of 3 stars"
  expect cook.tab.count(css(".verdict .earned")) == 2
  expect cook.tab.texts(css(".verdict .goal-unmet span")) == ["Everything in every bite"]
  expect cook.tab.is_visible("You made 3 folds. The chef makes 3.")
}

fn is_lit(cook: Player, x: F64, y: F64) -> Bool {
  box = cook.tab.bounding_box(css("#origins"))
  pixel = origins.lens.to_pixel(point(x, y), point(box.width, box.height))
  cook.tab.color_at(css("#origins"), pixel.x, pixel.y).r > 170
}

test "the tip came from the center of the crepe, and the corner with no cream from its edge" {
  cook = serve_an_eighth()
  cook.tab.click("Skip to the end")
  expect is_lit(cook, 20.0, -8.0) and not is_lit(cook, 6.0, 138.0)
  cook.tab.click(css(".faulty button"))
  expect is_lit(cook, 6.0, 138.0) and not is_lit(cook, 20.0, -8.0) and not is_lit(cook, 6.0, 80.0)
}

test "a mess costs a star at the counter, and the verdict names it" {
  var cook = Player()
  cook.tab.click("Turn over")
  cook.fold_in_eighths()
  cook.serve_and_skip()
  expect cook.tab.texts(css(".verdict .goal-unmet"))[0]
    == "No mess outside cream and banana on top; banana underneath"
  expect cook.stars() == "1 of 3 stars"
  expect cook.tab.texts(css(".notes > p"))[0]
    == "What a mess! There's cream and banana on the outside."
}

test "Enter on a bite traces it, even if the verdict has just come" {
  cook = serve_an_eighth()
  wait(4s)
  cook.tab.focus(css(".bites li:first-child button"))
  wait(20s)
  cook.tab.press("enter")
  expect cook.tab.has_text(css("body"), "Where bite 1 came from")
}

test "a meal never moves the focus, except from the button that it takes away" {
  set_time_limit(120s)
  cook = serve_an_eighth()
  expect cook.tab.is_focused("Skip to the end")
  wait(2s)
  controls: List<Text> = [
    "Orders",
    "How to play",
    "Back to the table",
    css(".bites li:first-child button"),
    "Skip to the end",
  ]
  chosen = each(controls)
  cook.tab.focus("Orders")
  cook.tab.focus(chosen)
  wait(20s)
  expect cook.tab.is_focused(if chosen == "Skip to the end" { "Next order" } else { chosen })
}

test "skipping by the keyboard leaves the focus on Next order" {
  cook = serve_an_eighth()
  cook.tab.press("enter")
  expect cook.tab.is_focused("Next order")
}

test "the forecast, the remark and the stars count part of a slice, and the tally only its center" {
  var cook = Player()
  cook.drag_folds([fold(280, 6), fold(344, -8), fold(222, -4)])
  expect cook.tab.count(css(".bites li")) == 6 and cook.tab.count(css(".missing")) == 0
  cook.tab.click("Serve")
  wait(1500ms)
  expect cook.speech() == "Only a whisper of banana, but it's all there."
  for eaten in [0, 3, 5, 10, 12, 13] {
    expect tally(cook) == "{eaten} of 13 pieces of banana eaten"
    wait(2s)
  }

  expect cook.stars() == "3 of 3 stars"
}

test "praise after two bites with no chocolate doesn't say that it's all here again" {
  var cook = Player(title: "Four Corners")
  cook.drag_folds([fold(329, -6), fold(225, 16), fold(4, -7)])
  cook.tab.click("Serve")
  wait(5500ms)
  expect cook.tab.texts(css(".said"))
    == ["Where did the chocolate go?", "Hm. No chocolate in that one.", "That one had everything."]
  expect cook.speech() == "That one had everything."
}

test "a seventh bite is only lovely to the end if there was no complaint on the way" {
  (creases, faulty, last) = each(
    ([fold(23, 0), fold(144, -12), fold(209, -9)], 1, "That one had everything."),
    ([fold(183, 0), fold(294, -10), fold(3, -2)], 0, "Lovely, right to the end."),
  )
  var cook = Player(title: "Wobbly Tooth")
  cook.drag_folds(creases)
  cook.serve_and_skip()
  expect cook.tab.count(css(".faulty")) == faulty
  expect cook.tab.texts(css(".said"))[6] == last
}

fn wait_for_verdict(cook: Player) {
  expect becomes_true(20s, () => cook.tab.count(css(".verdict")) == 1)
}

test "Next order ignores a press just after the verdict, and takes one a little later" {
  cook = Player()
  cook.take_hints(3)
  cook.tab.click("Serve")
  wait_for_verdict(cook)
  wait(200ms)
  cook.tab.click("Next order")
  expect cook.tab.count(css(".verdict")) == 1
  wait(1800ms)
  cook.tab.click("Next order")
  expect cook.title() == "Four Corners for Tomás"
}

type Press = mouse | finger | enter | space

fn press_next_order(cook: Player, press: Press, held_for: Duration) {
  tab = cook.tab
  match press {
    :mouse => {
      tab.hover("Next order")
      tab.pointer_down()
    }
    :finger => tab.finger_down("Next order", 20.0, 10.0)
    :enter | :space => tab.key_down(press.name)
  }

  wait(held_for)
  if press is :enter | :space { tab.key_repeat(press.name) }
  match press {
    :mouse => tab.pointer_up()
    :finger => tab.finger_up()
    :enter | :space => tab.key_up(press.name)
  }
}

test "no press that begins within a second of the verdict leaves it, and the next one does" {
  set_time_limit(120s)
  cook = Player()
  cook.press_times("h", 3)
  cook.tab.press("s")
  wait_for_verdict(cook)
  press = each(Press.all)
  (delay, held_for) = each((0ms, 0ms), (850ms, 250ms))
  wait(delay)
  press_next_order(cook, press, held_for)
  expect cook.tab.count(css(".verdict")) == 1
  wait(1100ms - delay - held_for)
  press_next_order(cook, press, 0ms)
  expect cook.title() == "Four Corners for Tomás"
}

test "Next order works at once after a skip, even if an earlier meal has only just ended" {
  cook = serve_an_eighth()
  wait_for_verdict(cook)
  cook.tab.click("Back to the table")
  cook.tab.press("s")
  cook.tab.press("enter")
  cook.tab.press("enter")
  expect cook.title() == "Four Corners for Tomás"
}

test "after a skip, Next order takes the first press whenever it comes" {
  cook = Player()
  cook.take_hints(3)
  cook.serve_and_skip()
  expect cook.speech() == "Something in every bite. I'll be back tomorrow!"
  wait(each(1500ms, 2200ms, 3s))
  cook.tab.click("Next order")
  expect cook.title() == "Four Corners for Tomás"
}
