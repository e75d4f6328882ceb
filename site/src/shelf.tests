import test_tabs { TestColor, css, wait }
import ./player { Player }

with test_tabs

fn title(cook: Player) -> Text { cook.tab.texts(css(".ticket h2"))[0] }
fn ticket(cook: Player) -> List<Text> { cook.tab.texts(css(".goals small")) }
fn advice(cook: Player) -> Text { cook.tab.texts(css(".advice"))[0] }

// The colors on a grid of spots across the table, once it has come to rest.
fn picture(cook: Player) -> List<TestColor> {
  cook.tab.hover("Orders")
  wait(600ms)
  box = cook.tab.bounding_box(css("#table"))
  List.filled_by(49, i => {
    (across, down) = (F64(i % 7 + 1) / 8.0, F64(i / 7 + 1) / 8.0)
    cook.tab.color_at(css("#table"), box.width * across, box.height * down)
  })
}

test "each order keeps its folds and turns, through another order and a reload" {
  set_time_limit(120s)
  var cook = Player()
  cook.fold_at([(0, 0)])
  cook.tab.click("Turn over")
  cook.expected = cook.expected.turned_over()
  wait(600ms)
  cook.fold_at([(90, 0)])
  (picture_left, ticket_left) = (picture(cook), ticket(cook))

  cook.choose("Bullseye")
  cook.tab.click("Hint")
  cook.tab.reload()
  expect title(cook) == "Bullseye for Amara" and cook.has_folds(1)
  cook.tab.click("Hint")
  expect advice(cook) == "That's 2 of the chef's 4 folds. Can you finish it?"

  cook.choose("The Usual")
  expect cook.has_folds(2) and ticket(cook) == ticket_left and picture(cook) == picture_left
  for folds in [1, 1, 0] {
    cook.tab.click("Undo")
    expect cook.has_folds(folds)
  }

  expect cook.tab.is_disabled("Undo") and cook.tab.is_disabled("Unfold")
  cook.tab.reload()
  expect title(cook) == "The Usual for Odile" and cook.tab.is_disabled("Unfold")
}
