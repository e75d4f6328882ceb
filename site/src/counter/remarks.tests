import ../geometry/plane { Point }
import ../rules/bite { Placed }
import ../rules/crepe { Morsel, Stuff }
import ../rules/folding { Folding, Move }
import ../rules/mess
import ../rules/probe { Probe }
import ../rules/review
import ../rules/samples { fold, order_named }

// A bite of this stuff, from a crepe with jam and kiwi, for someone who can manage ten layers.
fn tasting(contents: [Stuff], depth: Int) -> Taste {
  placed = contents.map(stuff => Placed {
    morsel: Morsel { home: Point {}, stuff },
    spot: Point {},
    depth,
  })

  review.taste(Bite { mouths: [], contents: placed, probes: [] }, [:jam, :kiwi], 10)
}

fn good_bite() -> Taste {
  tasting(List.filled(6, Stuff.spread(:jam)) + [Stuff.piece(:kiwi, 0)], 10)
}

fn good_bites(count: Size) -> List<Taste> { List.filled(count, good_bite()) }

test "a remark names every fault, however it's worded" (number: u8) {
  dry_and_thick = on_bite(tasting([:batter], 11), good_bites(number)).text.lower_ascii()
  expect dry_and_thick.contains("dry") and dry_and_thick.contains("too thick")
  expect dry_and_thick.contains("11 layers")

  no_kiwi = on_bite(tasting([:batter, :spread(:jam)], 10), good_bites(number))
  expect no_kiwi.mood == :let_down
  expect no_kiwi.text.lower_ascii().contains("kiwi") and not no_kiwi.text.contains("jam")
}

test "a remark on a wad gives its layers and what it lacks, and doesn't speak of eating it" {
  (contents, lacks) = each<(List<Stuff>, List<Filling>)>(
    ([:batter], [:jam, :kiwi]),
    ([:spread(:jam)], [:kiwi]),
    ([:spread(:jam), :piece(:kiwi, 0)], []),
  )

  // The wording comes round again after six bites.
  said = on_bite(tasting(contents, 16), good_bites(each(0..6))).text.lower_ascii()
  expect said.contains("16 layers") and said.contains("too thick")
  expect Filling.all.filter(filling => said.contains(filling.label)) == lacks
  for word in ["chew", "mouth", "mmph", "water"] { expect not said.contains(word) }
}

test "the closing remark is about the thickness if every bite was too thick, whatever the stars" {
  (title, first, stars) = each<(Text, List<Move>, Int)>(
    ("Cream Tea", [fold(0, 0)], 1),
    ("The Usual", [:turn_over, fold(0, 0)], 0),
    ("Wobbly Tooth", [fold(0, 0)], 2),
  )
  asked = order_named(title)
  work = Folding.replay(asked.crepe, first + [fold(90, 0), fold(135, 0)]) else panic("they miss")
  judged = Review(work.bundle, asked.cone, 7)
  expect judged.stars() == stars
  expect on_finishing(judged).text == "I couldn't bite through any of it."
  expect on_finishing(Review(work.bundle, asked.cone, 8)).text != on_finishing(judged).text
}

test "a trace of a spread counts, but is noticed" {
  expect on_bite(tasting([:spread(:jam), :piece(:kiwi, 0)], 10), [])
    == Remark { mood: :delighted, text: "Only a whisper of jam, but it's all there." }
}

test "a sliver of spread that has no morsel counts, but is noticed" {
  sliver = Probe { spot: Point {}, depth: 1, fillings: [:jam] }
  mouthful = Bite { ..tasting([:piece(:kiwi, 0)], 10).bite, probes: [sliver] }
  expect on_bite(review.taste(mouthful, [:jam, :kiwi], 10), []).text
    == "Only a whisper of jam, but it's all there."
}

test "a fruit that has no center in the bite is noticed, even beside a thin spread" {
  edge = Probe { spot: Point {}, depth: 1, fillings: [:kiwi] }
  for (jam, kiwis, said) in [
    (6, 0, "Only a whisper of kiwi, but it's all there."),
    (5, 0, "Only a whisper of jam and kiwi, but it's all there."),
    (6, 1, "Mmm! A bit of everything."),
  ] {
    contents = List.filled(jam, Stuff.spread(:jam)) + List.filled(kiwis, Stuff.piece(:kiwi, 0))
    mouthful = Bite { ..tasting(contents, 10).bite, probes: [edge] }
    expect on_bite(review.taste(mouthful, [:jam, :kiwi], 10), [])
      == Remark { mood: :delighted, text: said }
  }
}

test "a mess is remarked on, whichever side it's on" {
  smears = [
    Smear { filling: :kiwi, side: :underside, outline: [] },
    Smear { filling: :jam, side: :top, outline: [] },
  ]
  expect on_being_served(smears).text == "What a mess! There's jam and kiwi on the outside."
}

test "the customer names every filling that's outside, and no other" (
  outside: List<(Filling, mess.Side)>,
) {
  said =
    on_being_served(outside.map(((filling, side)) => Smear { filling, side, outline: [] })).text
  expect said.starts_with("What a mess!") == (outside.size > 0)
  for filling in Filling.all {
    expect said.contains(filling.label) == outside.any(each => each.0 == filling)
  }
}

test "a remark on a bite that isn't dry names every filling that it lacks" (
  lacks: List<Filling>,
  depth: u8,
  number: u8,
) {
  missing = Filling.all.filter(filling => lacks.has(filling))
  taste = Taste { ..tasting([:spread(:jam)], depth), missing }
  said = on_bite(taste, good_bites(number)).text.lower_ascii()
  expect missing.all(filling => said.contains(filling.label))
  expect said.contains("too thick") == (depth > 10)
}

type Earlier = good | lacking | dry | thick

// These speak only of the bite that's in the mouth.
const about_one_bite: List<Text> = [
  "Mmm! A bit of everything.", "Oh, that's good.", "Just right.", "How did you do that?",
  "Don't talk to me, I'm busy.", "That one had everything.",
]

test "after a bad bite of any kind, praise keeps to the bite at hand" (before: List<Earlier>) {
  earlier = before.map(kind => match kind {
    :good => good_bite()
    :lacking => tasting([:spread(:jam)], 10)
    :dry => tasting([:batter], 10)
    :thick => tasting([:spread(:jam), :piece(:kiwi, 0)], 11)
  })

  said = on_bite(good_bite(), earlier)
  expect said.mood == :delighted
  if before.is_empty() or before.any(kind => kind != :good) { expect about_one_bite.has(said.text) }
}

expect on_bite(good_bite(), good_bites(2)).text == "It's all here again!"
