// Drags that are refused, canceled or interrupted.
import test_tabs { css, wait }
import ./geometry/plane { point }
import ./player { Player, is_bare }

with test_tabs

test "a drag that comes back to where it began folds nothing" {
  cook = Player()
  cook.hold(point(140.0, 0.0), point(0.0, 0.0))
  expect is_bare(cook.color_at(110.0, 20.0))
  cook.point_at(139.0, 1.0)
  cook.tab.pointer_up()
  expect cook.has_folds(0) and cook.tab.is_disabled("Undo")
}

test "a pull away from the crepe is refused, with a reason" {
  cook = Player()
  cook.hold(point(148.0, 0.0), point(190.0, 0.0))
  cook.tab.pointer_up()
  expect cook.has_folds(0) and cook.tab.is_visible("That fold missed the crepe.")
}

const right_edge = point(140.0, 0.0)
const center = point(0.0, 0.0)

test "a second finger is ignored, and a canceled touch folds nothing" {
  cook = Player(is_animated: true, has_touch: true)
  (tab, middle) = (cook.tab, cook.pixel_of(center))
  cook.swipe(right_edge, center)
  tab.finger_down(css("#table"), middle.x, middle.y - 90.0, finger: 2)
  tab.finger_move(css("#table"), middle.x, middle.y + 90.0, finger: 2)
  tab.finger_up(finger: 2)
  expect cook.has_folds(0) and is_bare(cook.color_at(110.0, 20.0))
  tab.cancel_touch()
  expect cook.has_folds(0) and not is_bare(cook.color_at(110.0, 20.0))
}

test "a drag ends without a fold when the window loses the focus" {
  cook = Player()
  cook.hold(point(140.0, 0.0), point(0.0, 0.0))
  cook.tab.hide()
  cook.tab.show()
  cook.tab.pointer_up()
  expect cook.has_folds(0)
}

test "a press that comes before the last release was reported starts a new drag" {
  var cook = Player()
  cook.hold(point(140.0, 0.0), point(0.0, 0.0))
  expect is_bare(cook.color_at(110.0, 20.0))

  // A test can't press a button that's already down, so it sends just the event.
  cook.tab.fire_event(css("#table"), "pointerdown")
  expect cook.has_folds(0) and not is_bare(cook.color_at(110.0, 20.0))
  cook.point_at(0.0, 100.0)
  cook.tab.pointer_up()
  cook.expected = cook.expected.folded(Line.facing(270.0, -50.0))
  wait(600ms)
  expect cook.has_folds(1)
  expect is_bare(cook.color_at(0.0, 40.0)) and not is_bare(cook.color_at(130.0, 60.0))
  expect not is_bare(cook.color_at(-130.0, 60.0))
  cook.tab.click("Undo")
  expect cook.has_folds(0) and cook.tab.is_disabled("Undo")
}

test "a finger can fold after another pointer's release was never reported" {
  cook = Player(is_animated: true, has_touch: true)
  cook.tab.fire_event(css("#table"), "pointerdown")
  cook.swipe(right_edge, center)
  cook.tab.finger_up()
  expect cook.has_folds(1)
}

type Ending = never_reported | canceled | escaped | window_left

test "however one drag ends, the next can be made by a finger or by the mouse" {
  set_time_limit(120s)
  cook = Player(is_animated: true, has_touch: true)
  (tab, ending) = (cook.tab, each(Ending.all))
  if ending == :never_reported {
    tab.fire_event(css("#table"), "pointerdown")
  } else {
    cook.swipe(right_edge, center)
  }

  match ending {
    :never_reported => {}
    :canceled => tab.cancel_touch()
    :escaped => tab.press("escape")
    :window_left => {
      tab.hide()
      tab.show()
    }
  }

  if ending is :escaped | :window_left { tab.finger_up() }
  expect cook.has_folds(0)
  if each(true, false) {
    cook.swipe(right_edge, center)
    tab.finger_up()
  } else {
    cook.hold(point(140.0, 0.0), point(0.0, 0.0))
    tab.pointer_up()
  }

  expect cook.has_folds(1)
}
