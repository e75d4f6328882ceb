// What a customer says, and the face that goes with it. The wording varies from bite to bite, but a
// remark always names everything that's wrong.
import ../rules/bite { Bite }
import ../rules/filling { Filling }
import ../rules/mess { Smear }
import ../rules/review { Review, Taste }
import ../words { capitalized, listed }

pub type Mood = eager | delighted | let_down | parched | strained
pub data Remark { mood: Mood, text: Text }

// A spread with fewer morsels than this is there, but only just.
const least_generous = 6

pub fn on_being_served(smears: [Smear]) -> Remark {
  claim (result.mood == :let_down) == (smears.size > 0)

  if smears.is_empty() {
    return Remark { mood: :eager, text: "How neat! I can't wait." }
  }

  outside = mess.fillings_outside(smears)
  Remark { mood: :let_down, text: "What a mess! There's {listed(outside)} on the outside." }
}

// `earlier` has all the bites that came before this one.
pub fn on_bite(taste: Taste, earlier: [Taste]) -> Remark {
  claim (result.mood == :delighted) == (taste.missing.is_empty() and not taste.is_too_thick)

  if taste.is_perfect() {
    return Remark { mood: :delighted, text: praise(taste, earlier) }
  }

  number = earlier.size
  if taste.is_too_thick {
    return Remark { mood: :strained, text: on_wad(taste, number) }
  }

  if not taste.is_dry {
    return Remark { mood: :let_down, text: lacking(taste.missing, number) }
  }

  text = pick(number, [
    "Dry! That was nothing but crepe.",
    "So dry. Is there any water?",
    "A dry mouthful. Not a thing in it.",
  ])
  Remark { mood: :parched, text }
}

pub fn on_finishing(judged: Review) -> Remark {
  claim (result.text == "I couldn't bite through any of it.")
    == every taste in judged.tastes { taste.is_too_thick }

  if judged.tastes.all(taste => taste.is_too_thick) {
    return Remark { mood: :strained, text: "I couldn't bite through any of it." }
  }

  match judged.stars() {
    3 => Remark { mood: :delighted, text: "Something in every bite. I'll be back tomorrow!" }
    2 => Remark { mood: :eager, text: "Not bad at all. It was one thing short of perfect." }
    1 => Remark { mood: :let_down, text: "Well, it was a crepe." }
    else => Remark { mood: :parched, text: "I think I'll try the waffle stand." }
  }
}

fn praise(taste: Taste, earlier: [Taste]) -> Text {
  scant = Filling.all.filter(filling => is_scant(filling, taste.bite))
  if not scant.is_empty() {
    return "Only a whisper of {listed(scant)}, but it's all there."
  }

  compliment_after(earlier).text
}

// One that `looks_back` implies that the earlier bites were good too.
table Compliment | text: Str                     | looks_back: Bool {
  everything     | "Mmm! A bit of everything."   | false
  good           | "Oh, that's good."            | false
  again          | "It's all here again!"        | true
  just_right     | "Just right."                 | false
  how            | "How did you do that?"        | false
  busy           | "Don't talk to me, I'm busy." | false
  to_the_end     | "Lovely, right to the end."   | true
  this_one       | "That one had everything."    | false
}

const usual_compliments: List<Compliment> = [
  :everything, :good, :again, :just_right, :how, :busy, :to_the_end,
]

fn compliment_after(earlier: [Taste]) -> Compliment {
  claim if result.looks_back {
    earlier.size > 0
      and every taste in earlier { taste.missing.is_empty() and not taste.is_too_thick }
  }

  usual = usual_compliments[earlier.size % usual_compliments.size]
  if usual.looks_back and not earlier.all(taste => taste.is_perfect()) { :this_one } else { usual }
}

// A fruit is scant if the bite has part of a piece, but no piece's center.
fn is_scant(filling: Filling, mouthful: Bite) -> Bool {
  enough = if filling.comes_in_pieces() { 1 } else { least_generous }
  mouthful.has(filling) and mouthful.amount_of(filling) < enough
}

fn lacking(missing: [Filling], number: Size) -> Text {
  pick(number, [
    "Where did the {listed(missing)} go?",
    "Hm. No {listed(missing, conjunction: "or")} in that one.",
    "{capitalized(listed(missing))} would have been nice.",
  ])
}

// A wad is never in the mouth, so nothing here speaks of chewing it.
fn on_wad(taste: Taste, number: Size) -> Text {
  count = taste.bite.thickness()
  too_thick =
    pick(number, ["Oof! {count} layers is too thick.", "Too thick! I can't manage {count} layers."])
  if taste.is_dry {
    "{too_thick} It's dry, with no {listed(taste.missing, conjunction: "or")}."
  } else if taste.is_full() {
    too_thick
  } else {
    "{too_thick} {lacking(taste.missing, number)}"
  }
}

fn pick(number: Size, choices: [Text]) -> Text { choices[number % choices.size] }
