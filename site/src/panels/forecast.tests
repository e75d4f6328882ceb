import test_tabs { css }
import ../geometry/plane { point }
import ../player { Player }

with test_tabs

test "the bites are listed only once the bundle fits" {
  var cook = Player()
  expect cook.tab.count(css(".bites li")) == 0
  cook.fold_in_eighths()
  expect cook.tab.texts(css(".bites small"))
    == ["8 layers", "8 layers", "no cream", "8 layers", "8 layers", "8 layers"]
  expect cook.tab.texts(css(".faulty .bite-number")) == ["3"]
  expect cook.tab.count(css(".missing")) == 1
    and cook.tab.count(css(".faulty .missing:nth-child(2)")) == 1
}

test "folding the tip in makes the bites that it lands on too thick" {
  var cook = Player()
  cook.fold_in_eighths()
  cook.pull(point(-4.0, -10.0), point(-24.0, -58.0))
  summaries = cook.tab.texts(css(".bites small"))
  expect summaries.first() == "8 layers" and summaries.last() == "too thick: 16"
  expect cook.tab.is_visible("16 at the thickest")
}
