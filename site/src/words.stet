// Puts a review into words.
import ./rules/filling { Filling }
import ./rules/mess { Smear }
import ./rules/order { Order }
import ./rules/review { Review, Taste }

// This gives "jam", "jam and cream", or "jam, cream and kiwi".
pub fn listed(fillings: [Filling], conjunction: Str = "and") -> Text {
  names = fillings.map(filling => "{filling.label}")
  last = names.last() else return ""
  if names.size == 1 { return last }
  "{names[..names.size - 1].join(", ")} {conjunction} {last}"
}

pub fn capitalized(text: Str) -> Text {
  first = text.first_bytes(1)
  "{first.upper_ascii()}{text[first.size..]}"
}

pub fn layers(count: Int) -> Text { count.with_noun("layer", "layers") }

pub fn bite_summary(taste: Taste) -> Text {
  thickness = layers(taste.bite.thickness())
  lack = if taste.is_dry {
    "dry"
  } else if taste.missing.size > 1 {
    "{taste.missing.size} missing"
  } else {
    "no {listed(taste.missing)}"
  }

  match (taste.is_full(), taste.is_too_thick) {
    (true, false) => thickness
    (true, true) => "too thick: {taste.bite.thickness()}"
    (false, false) => lack
    (false, true) => "{lack}, thick"
  }
}

pub fn under_pin(depth: Int, fillings: [Filling]) -> Text {
  "{layers(depth)}, {if fillings.is_empty() { "no filling" } else { listed(fillings) }}"
}

// One line of the ticket. A goal about bites can't be judged until the bundle is in its cone.
pub type Standing = met | unmet | unknown
pub data Goal { key title: Text, standing: Standing, detail: Text }

fn goal(title: Str, is_met: Bool, detail: Str) -> Goal {
  Goal { title, standing: if is_met { :met } else { :unmet }, detail }
}

pub fn goals(asked: Order, judged: Review) -> List<Goal> {
  // The ticket has the fit, and then every goal that earns a star.
  claim result.size == 4 and identical(result[1..], star_goals(asked, judged))
  claim (result[0].standing == :met) == judged.fit.is_inside()

  [fit_goal(judged)] + star_goals(asked, judged)
}

// Each of these earns a star.
pub fn star_goals(asked: Order, judged: Review) -> List<Goal> {
  // The ticket never ticks off a mess, and in the cone its ticks are the stars.
  claim result.size == 3
    and result[0].standing == if judged.smears.is_empty() { :met } else { :unmet }
  claim if judged.fit.is_inside() {
    (result[1].standing == :met) == judged.is_full()
      and (result[2].standing == :met) == judged.is_tender()
  }

  full = judged.tastes.count(taste => taste.is_full())
  thickest = judged.tastes.map(taste => taste.bite.thickness()).max() else 0
  of_bites = [
    goal("Everything in every bite", judged.is_full(), "{full} of {judged.tastes.size}"),
    goal("At most {layers(asked.customer.jaw)}", judged.is_tender(), "{thickest} at the thickest"),
  ]
  [goal("No mess outside", judged.is_clean(), mess_report(judged.smears))]
    + of_bites.map(each => if judged.fit.is_inside() {
      each
    } else {
      Goal { ..each, standing: :unknown, detail: "once it fits" }
    })
}

fn fit_goal(judged: Review) -> Goal {
  // Rounding up keeps a bundle that doesn't fit from sticking out by 0.0 cm.
  centimeters = judged.fit.overhang().ceil() / 10.0
  detail = if judged.fit.is_inside() { "it fits" } else { "{centimeters.to_fixed(1)} cm too long" }
  goal("Fits the {judged.fit.cone.label}", judged.fit.is_inside(), detail)
}

fn mess_report(smears: [Smear]) -> Text {
  (on_top, underneath) = (mess.fillings_on(:top, smears), mess.fillings_on(:underside, smears))
  var parts = List<Text>()
  if not on_top.is_empty() { parts.push("{listed(on_top)} on top") }
  if not underneath.is_empty() { parts.push("{listed(underneath)} underneath") }
  if parts.is_empty() { "clean" } else { parts.join("; ") }
}

expect listed([:jam]) == "jam"
expect listed([:jam, :cream, :kiwi], conjunction: "or") == "jam, cream or kiwi"
expect capitalized("jam") == "Jam" and capitalized("") == ""
