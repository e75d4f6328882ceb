// Adjusts folds by touch, and looks at the saucer, on small screens.
import test_tabs { BoundingBox, css, wait }
import ./geometry/plane { Point, point }
import ./paint/saucer
import ./player { Player }
import ./rules/bundle { Bundle }
import ./rules/folding { Move }
import ./rules/menu
import ./rules/samples { fold }

with test_tabs

const screens = [(320, 568), (360, 640), (390, 844), (667, 375), (932, 400)]

fn is_within(box: BoundingBox, frame: BoundingBox) -> Bool {
  box.x >= frame.x - 1.0
    and box.y >= frame.y - 1.0
    and box.x + box.width <= frame.x + frame.width + 1.0
    and box.y + box.height <= frame.y + frame.height + 1.0
}

fn shows_table_and_goals(cook: Player, size: (Int, Int)) -> Bool {
  window = BoundingBox { x: 0.0, y: 0.0, width: F64(size.0), height: F64(size.1) }
  cook.tab.bounding_boxes(css("#table, .goals li, .tools button, .moves > button"))
    .all(box => is_within(box, window))
}

test "a finger slides and swings a crease, with the goals in view all the while" {
  set_time_limit(120s)
  size = each(screens)
  var cook = Player(
    title: "Four Corners",
    moves: [Move.turn_over, fold(0, 0), fold(135, 0)],
    has_touch: true,
    window: size,
  )
  cook.tab.tap("Fold 1")
  cook.expected = Bundle(cook.expected.crepe)
  board = cook.tab.bounding_box(css("#table"))
  expect shows_table_and_goals(cook, size) and not cook.tab.overflows_horizontally(css("html"))
  cook.swipe(point(0.0, 0.0), point(-40.0, 0.0))

  // A long report of a mess takes up the most room.
  expect cook.goals()[1].size > 45 and shows_table_and_goals(cook, size)
  expect cook.tab.bounding_box(css("#table")) == board
  cook.tab.finger_up()
  expect cook.creases() == "turn (0, -40) (135, 0)"
  cook.tab.tap("Undo")
  cook.swipe(point(0.0, 150.0), point(-52.9, 150.0))
  cook.tab.finger_up()
  expect cook.creases() == "turn (10, -26) (135, 0)"
  cook.tab.tap("Remove")
  expect cook.has_folds(1)
}

test "a second finger can't take the crease, and a canceled touch leaves it where it was" {
  var cook = Player(title: "The Usual", moves: [fold(0, 0)], has_touch: true, window: (390, 844))
  cook.choose_fold(1)
  cook.swipe(point(0.0, 0.0), point(30.0, 0.0))
  cook.swipe(point(0.0, 150.0), point(-80.0, 120.0), finger: 2)
  cook.tab.finger_up(finger: 2)
  expect cook.creases() == "(0, 0)"
  if each(true, false) {
    cook.tab.cancel_touch()
    expect cook.creases() == "(0, 0)" and cook.chosen() == "Fold 1"
  } else {
    cook.tab.finger_up()
    expect cook.creases() == "(0, 30)"
  }
}

test "a long list takes no more room than a short one, and scrolls to the chosen fold" {
  set_time_limit(120s)
  size = each((320, 568), (1280, 800))
  long = [fold(0, 0)] + List.filled(40, Move.turn_over) + [fold(90, 0)]
  rooms = [[fold(0, 0), fold(90, 0)].list(), long].map(moves => {
    cook = Player(title: "The Usual", moves: moves, has_touch: true, window: size)
    for (key, shown) in [("x", "Fold 2"), ("n", "Fold 1"), ("n", "Fold 2")] {
      cook.tab.press(key)
      expect is_within(cook.tab.bounding_box(shown), cook.tab.bounding_box(css("#moves")))
    }

    expect shows_table_and_goals(cook, size) and not cook.tab.overflows_horizontally(css("html"))
    cook.tab.bounding_boxes(css("#table, .tools"))
  })

  expect rooms[0] == rooms[1]
}

test "choosing a fold brings the goals back into view, if the page had been scrolled" {
  set_time_limit(120s)
  size = each(screens)
  cook = Player(title: "The Usual", moves: [fold(0, 0), fold(90, 0)], has_touch: true, window: size)
  for _ in 0..2 {
    cook.tab.scroll_by(css(".ticket"), 0.0, 300.0)
    cook.tab.press("n")
    expect shows_table_and_goals(cook, size)
  }
}

// Where an oval of the scene is in the window.
fn box_of(cook: Player, center: Point, radii: Point) -> BoundingBox {
  scene = cook.tab.bounding_box(css("#scene"))
  (low, high) = (cook.scene_pixel_of(center - radii), cook.scene_pixel_of(center + radii))
  BoundingBox {
    x: scene.x + low.x,
    y: scene.y + low.y,
    width: high.x - low.x,
    height: high.y - low.y,
  }
}

test "every wad is in view at the verdict, clear of that and of the remark" {
  set_time_limit(240s)
  size = each(screens.list() + [(768, 1024), (1280, 800)])

  // No meal has more than seven bites.
  (title, creases, count) = each<(Text, List<Move>, Int)>(
    ("Cream Tea", [fold(135, 0), fold(290, 115), fold(125, -24)], 4),
    ("Wobbly Tooth", [fold(130, -30)], 7),
  )
  cook =
    Player(title: title, moves: [fold(0, 0), fold(90, 0)] + creases, has_touch: true, window: size)
  cook.tab.tap("Serve")
  wait(16s)
  expect cook.tab.name_of(css("#scene")).ends_with("with {count} wads of crepe on the saucer")
  expect cook.speech() == "I couldn't bite through any of it."
  expect cook.stars() == "2 of 3 stars"
  places = List.filled_by(count, position => saucer.place(position, count))
  expect cook.sees_saucer() and places.all(place => cook.sees_wad(place))

  window = BoundingBox { x: 0.0, y: 0.0, width: F64(size.0), height: F64(size.1) }
  others = cook.tab.bounding_boxes(css(".speech, .verdict"))
  expect not others[0].overlaps(others[1])
  wads = places.map(place => box_of(cook, place, saucer.wad_radii))
  for box in wads + [box_of(cook, saucer.center, saucer.radii)] {
    expect is_within(box, window) and is_within(box, cook.tab.bounding_box(css("#scene")))
    expect not others.any(other => other.overlaps(box))
  }
}
