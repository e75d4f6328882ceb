import test_tabs { TestColor }
import ../geometry/plane { polar }
import ../player { Player, hex }
import ../rules/folding { Move }
import ../rules/samples { fold, order_named }

test "each spread has dots all over, and none of them touches another's" {
  patch = polygon.regular(point(-7.0, 11.0), 30.0, 4)
  dots = spreads.flat_map(spread => dots_of(spread, patch))
  for i, a in dots {
    expect dots[..i].all(b => max((a.x - b.x).abs(), (a.y - b.y).abs()) > dot_size)
  }

  for spot in List.filled_by(50, i => polar(F64(i) * 0.3, F64(i) * 137.5)) {
    expect spreads.all(spread => dots_of(spread, patch).any(dot => dot.distance_to(spot) < 7.0))
  }
}

test "a hidden spread has its very color on the ticket, just where it is" with test_tabs {
  set_time_limit(120s)

  // These have all five spreads between them, overlapping each other and fruit.
  asked = order_named(each("Four Corners", "The Critic", "A Tall Order"))
  cook = Player(title: asked.title, moves: asked.chef_folds.map(crease => Move.fold(crease)))
  folded = copy cook.expected
  for spread in asked.crepe.fillings().filter(filling => spreads.has(filling)) {
    var inside = 0, shown = 0
    for dot in dots_of(spread, folded.corners()) {
      // A dot at an edge is only partly there.
      around = polygon.regular(dot, 2.0, 8).map(spot => folded.fillings_covering(spot).has(spread))
      if folded.stack_depth_at(dot) == 0 or (around.has(true) and around.has(false)) { continue }
      is_shown = hex(cook.color_at(dot.x, dot.y)) == toppings.colors_of(spread).body
      expect around[0] or not is_shown
      inside += Int(around[0])
      shown += Int(is_shown)
    }

    // Outlines and the knife cross the rest.
    expect inside > 20 and shown * 3 >= inside * 2
  }
}

// The stripes and the wash of a mess are pink, and no filling or batter here is.
fn is_pink(color: TestColor) -> Bool { color.r > 235 and color.g < 165 and color.b > 105 }

test "hidden jam isn't pink, but jam on the underside is, between its dots" with test_tabs {
  var cook = Player(title: "Four Corners", moves: [fold(270, 60), :turn_over])
  row = List.filled_by(10, i => -63.0 + F64(i))
  expect row.count(x => is_pink(cook.color_at(x, -40.0))) == 0
  cook.resume("Four Corners", [fold(90, 60), :turn_over])
  expect row.count(x => is_pink(cook.color_at(x, -40.0))) >= 5
}
