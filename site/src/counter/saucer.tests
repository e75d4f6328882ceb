// Serves bundles with bites that are too thick.
import test_tabs { becomes_true, css, wait }
import ../geometry/plane { point }
import ../paint/eating
import ../paint/saucer
import ../player { Player, is_bare }
import ../rules/folding { Move }
import ../rules/samples { eighth, fold }

with test_tabs

const thick_corner: List<Move> = eighth + [fold(220, 137)]

const thick_third: List<Move> = [
  fold(63, 9), fold(326, 70), fold(274, 35), fold(338, -66), fold(260, 53),
]

const thick_tip: List<Move> = eighth + [fold(65, -24)]
const all_thick: List<Move> = eighth + [fold(290, 115), fold(125, -24)]

test "a thick bite goes on the saucer and stays there, and a dry one doesn't" {
  cook = Player.serving("Cream Tea", thick_corner)
  cook.expect_wads([])
  wait(1500ms)
  expect cook.speech() == "Oof! 16 layers is too thick."
  for _ in 0..7 {
    cook.expect_wads([1])
    wait(2s)
  }

  expect cook.noted_layers() == ["16 layers on the saucer"] + List.filled(5, Text("8 layers"))
  expect cook.tab.texts(css(".said"))[5] == "A dry mouthful. Not a thing in it."
  expect cook.stars() == "1 of 3 stars"
}

const third_rows: List<Text> = [
  "10 layers",
  "10 layers",
  "16 layers on the saucer",
  "10 layers",
  "10 layers",
]

test "a bite at the limit is chewed, and one on the saucer can still be traced" {
  cook = Player.serving("Bullseye", thick_third)
  wait(3500ms)
  expect cook.noted_layers().size == 2
  cook.expect_wads([])
  wait(2s)
  cook.expect_wads([3])
  wait(8s)
  cook.expect_wads([3])
  expect cook.noted_layers() == third_rows and cook.stars() == "2 of 3 stars"
  expect cook.tab.has_text(css(".origins h2"), "Where bite 5 came from")
  cook.tab.click(css(".notes button", showing: "on the saucer"))
  expect cook.tab.has_text(css(".origins h2"), "Where bite 3 came from")
  cook.expect_wads([3])
}

test "skipping puts each wad on the saucer once, and serving again starts without it" {
  cook = Player.serving("Bullseye", thick_third)
  cook.tab.click("Skip to the end")
  cook.expect_wads([3])
  expect cook.noted_layers() == third_rows
  cook.tab.click("Back to the table")
  cook.tab.press("s")
  cook.expect_wads([])
  wait(5500ms)
  expect cook.noted_layers().size == 3
  cook.tab.click("Skip to the end")
  wait(10s)
  cook.expect_wads([3])
  expect cook.noted_layers() == third_rows
}

test "the verdict follows by itself when the last bite goes on the saucer" {
  cook = Player.serving("Cream Tea", thick_tip)
  wait(9500ms)
  cook.expect_wads([])
  wait(2s)
  expect cook.speech() == "Too thick! I can't manage 16 layers. Jam would have been nice."
  wait(2s)
  cook.expect_wads([6])
  expect cook.speech() == "Well, it was a crepe." and cook.stars() == "1 of 3 stars"
}

test "a customer who couldn't bite through any of it says so, and gives the usual stars" {
  cook = Player.serving("Cream Tea", all_thick)
  if each(true, false) { wait(10s) } else { cook.tab.click("Skip to the end") }
  cook.expect_wads([1, 2, 3, 4])
  expect cook.noted_layers() == List.filled(4, Text("16 layers on the saucer"))
  expect cook.speech() == "I couldn't bite through any of it." and cook.stars() == "2 of 3 stars"
}

test "a meal with a mess, a missing filling and a wad earns no star" {
  cook = Player(title: "Cream Tea", moves: [Move.turn_over] + thick_tip)
  expect cook.goals()[1..] == ["jam underneath", "5 of 6", "16 at the thickest"]
  cook.serve_and_skip()
  cook.expect_wads([6])
  expect cook.stars() == "0 of 3 stars" and cook.speech() == "I think I'll try the waffle stand."
}

test "there's no saucer if no bite is too thick" {
  cook = Player.serving("The Critic", eighth)
  for _ in 0..8 {
    cook.expect_wads([])
    wait(2s)
  }

  expect cook.noted_layers() == List.filled(6, Text("8 layers")) and cook.stars() == "2 of 3 stars"
  expect cook.speech() == "Not bad at all. It was one thing short of perfect."
}

// Which of some spots on the only wad's badge are white.
fn figure_on_wad(title: Str, moves: [Move]) -> List<Bool> {
  cook = Player.serving(title, moves)
  cook.tab.click("Skip to the end")
  middle = saucer.place(0, 1) + saucer.badge_offset
  figure = List.filled_by(25, i => {
    cook.scene_color_at(middle + point(1.5 * F64(i % 5 - 2), 2.2 * F64(i / 5 - 2))).g > 150
  })

  cook.tab.close()
  figure
}

test "a wad shows the number of its bite, and not its place on the saucer" {
  set_time_limit(120s)
  sixth = figure_on_wad("Cream Tea", thick_tip)
  expect figure_on_wad("The Usual", thick_tip) == sixth
  expect figure_on_wad("Cream Tea", thick_corner) != sixth
  expect figure_on_wad("Bullseye", thick_third) != sixth
}

test "the jaw moves for a bite that's at the limit, and not for a wad" {
  set_time_limit(120s)
  (title, moves, is_chewed) =
    each(("Bullseye", thick_third, true), ("Cream Tea", thick_corner, false))
  cook = Player.serving(title, moves, is_animated: true)

  // An open mouth reaches the first of these, and the chin leaves the second as it nods.
  spots = [point(-105.0, 35.0), point(-105.0, 49.0)]
  at_rest = spots.map(spot => cook.scene_color_at(spot))
  var has_moved = false
  wait(1400ms)
  for _ in 0..30 {
    wait(50ms)
    if spots.map(spot => cook.scene_color_at(spot)) != at_rest { has_moved = true }
  }

  expect has_moved == is_chewed and cook.noted_layers().size == 1
  cook.expect_wads(if is_chewed { [] } else { [1] })
}

test "a dry bite is chewed like any other, and no hand comes to tear it off" {
  set_time_limit(120s)
  cook = Player.serving("A Tall Order", eighth, is_animated: true)

  // These are where the cone rests, which is also where a hand would tear a bite off it.
  at_rest = [-130.0, -100.0, -70.0, -40.0].map(y => eating.resting_tip + point(10.0, y))
  expect at_rest.all(spot => not is_bare(cook.scene_color_at(spot)))
  expect becomes_true(10s, () => cook.noted_layers().size == 3)
  expect at_rest.all(spot => is_bare(cook.scene_color_at(spot)))
  expect cook.speech() == "A dry mouthful. Not a thing in it."
  wait(1500ms)
  expect cook.noted_layers()[2] == "8 layers"
  cook.expect_wads([])
}

test "a wad is carried to the saucer, and skipping or leaving on the way doesn't lose or repeat it" {
  set_time_limit(120s)
  cook = Player.serving("Cream Tea", thick_corner, is_animated: true)

  // The hand is reaching for it, and then it's carrying it.
  (delay, is_torn) = each((1650ms, false), (2000ms, true))
  wait(delay)
  expect cook.sees_saucer() == is_torn and not cook.sees_wad(saucer.place(0, 1))
  if each(true, false) {
    cook.tab.click("Back to the table")
    cook.tab.press("s")
    wait(1s)
    cook.expect_wads([])
    expect cook.noted_layers().is_empty()
  }

  cook.tab.click("Skip to the end")
  wait(3s)
  cook.expect_wads([1])
  expect cook.noted_layers().size == 6 and cook.stars() == "1 of 3 stars"
}

fn tally(cook: Player) -> List<Text> { cook.tab.texts(css(".tally, .picked")) }

test "a wad's fruit is picked out and eaten, so that every piece still is" {
  // Bites 1, 2, 6 and 7 are too thick, and have 4, 2, 4 and 2 pieces.
  cook = Player.serving("Wobbly Tooth", [fold(0, 0), fold(90, 0), fold(160, 0)])
  expect tally(cook) == ["0 of 17 pieces of banana eaten"]
  wait(1500ms)
  expect tally(cook)
    == ["4 of 17 pieces of banana eaten", "Little Pip picked 4 of them out of the wad."]
  if each(true, false) { wait(14s) } else { cook.tab.click("Skip to the end") }
  cook.expect_wads([1, 2, 6, 7])
  expect tally(cook)
    == ["17 of 17 pieces of banana eaten", "Little Pip picked 12 of them out of the wads."]
}

test "the fruit is seen going into the mouth, and then the wad goes on the saucer" {
  set_time_limit(120s)
  cook = Player.serving("The Usual", thick_corner, is_animated: true)

  // This is in the air, between the cone and the face.
  var has_flown = false
  wait(1800ms)
  for _ in 0..16 {
    wait(50ms)
    for y in [-20.0, -30.0, -40.0] {
      color = cook.scene_color_at(point(-10.0, y))
      if color.r > 240 and color.g > 220 and color.b < 120 { has_flown = true }
    }
  }

  expect has_flown and not cook.sees_wad(saucer.place(0, 1))
  wait(1300ms)
  cook.expect_wads([1])
}
