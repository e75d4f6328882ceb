// The best that the player has done on each order.
import json { Json }

pub type StarCount = Int where 0 <= it <= 3

pub data Score is Json { stars: StarCount, folds: Int }

// More stars are better, and with the same stars, fewer folds are.
fn Score.beats(self, other: Score) -> Bool {
  @stars > other.stars or (@stars == other.stars and @folds < other.folds)
}

// An order is known by its title.
pub data Scores is Json { best: Map<Text, Score> = Map() }

pub fn Scores.stars_for(self, title: Str) -> Int { @best.get(title)?.stars else 0 }

pub fn Scores.record(edit self, title: Str, score: Score) {
  claim @stars_for(title) == max((old self).stars_for(title), score.stars)

  // Trying an order again never costs a star, on that order or any other.
  claim every other: Text { @stars_for(other) >= (old self).stars_for(other) }

  // Nor does it change another order's score, or lose a try that took fewer folds for the same
  // stars.
  claim every other: Text {
    other == title or @best.get(other) == (old self).best.get(other)
  }

  claim if (old self).best.get(title) is some(before) and before.stars == score.stars {
    @best.get(title)?.folds == min(before.folds, score.folds)
  }

  if @best.get(title) is some(earlier) and not score.beats(earlier) { return }
  @best[title] = score
}

test "the fewest folds are kept, but only among the tries with the most stars" {
  var scores = Scores {}
  for (stars, folds) in [(2, 3), (3, 5), (3, 4), (3, 6), (1, 2)] {
    scores.record("Bullseye", Score { stars, folds })
  }

  expect scores.best.get("Bullseye") == Score { stars: 3, folds: 4 }
}
