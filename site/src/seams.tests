// The keys make exact creases, so edges meet exactly, and a piece of fruit can be on such a seam.
// These play such bundles on the page. rules/bite.tests compares many more with a slow model.
import test_tabs { css }
import ./player { Player }

with test_tabs

fn folded_by_keys(title: Str, keys: Str) -> Player {
  cook = Player()
  cook.choose(title)
  cook.press_keys(keys)
  cook
}

fn expect_two_stars_and_no_saucer(cook: Player, bites: Size, layers: Int) {
  expect cook.goals()[3] == "{layers} at the thickest"
  cook.serve_and_skip()
  expect cook.noted_layers() == List.filled(bites, "{layers} layers")
    and cook.stars() == "2 of 3 stars"
  cook.expect_wads([])
}

test "a berry on a seam doesn't give its bite the layers on both sides" {
  set_time_limit(120s)
  cook = folded_by_keys("Seven Berries", "left 3, up 6, a 30, f, a 30, f, d 10, f, d 15, f")
  expect cook.creases() == "(180, 9) (270, 18) (300, 11) (165, 4)"
  expect cook.tab.texts(css(".bites small"))
    == ["no cream", "8 layers", "no blueberry", "8 layers", "8 layers", "8 layers"]
  expect_two_stars_and_no_saucer(cook, 6, 8)
}

test "a berry on a seam doesn't make a bite of eight layers into one of ten" {
  set_time_limit(120s)
  cook = folded_by_keys("Seven Berries", "left 5, up 6, a 30, f, d 15, f, a 30, f, a 18, f")
  expect_two_stars_and_no_saucer(cook, 5, 8)
}

test "a kiwi on a seam doesn't take its bite over the limit" {
  set_time_limit(120s)
  cook = folded_by_keys("Four Corners", "right, left, d 15, f, f, d 15, f, a 30, f, d 15, f")
  expect_two_stars_and_no_saucer(cook, 5, 12)
}
