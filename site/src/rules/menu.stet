// The day's orders, from the easiest to the hardest.
import ../geometry/plane { Line, point }
import ./cook { dollop, pieces, swoosh }
import ./crepe { Crepe }
import ./order { Order }

pub const orders: List<Order> = [
  the_usual(), four_corners(), tall_order(), seven_berries(), cream_tea(), bullseye(),
  wobbly_tooth(), the_critic(),
]

fn the_usual() -> Order {
  spreads = [
    dollop(:chocolate, point(-66.0, 2.0), 58.0, 100.0),
    dollop(:cream, point(50.0, 54.0), 62.0, 56.0, degrees: 45.0),
  ]
  bananas = pieces(:banana, [
    (12, -20), (8, -58), (6, -94), (18, -124), (40, -42), (36, -78), (52, -108), (68, -18),
    (66, -62), (84, -90), (96, -40), (116, -60), (124, -16),
  ])
  Order {
    title: "The Usual",
    customer: :odile,
    request: "Chocolate, banana and cream. All three in every bite, please!",
    cone: :classic,
    crepe: Crepe { toppings: spreads + bananas },
    chef_folds: creases([(276, 0), (346, -8), (224, -2)]),
  }
}

fn four_corners() -> Order {
  spreads = [
    dollop(:chocolate, point(-58.0, -58.0), 50.0, 56.0, degrees: 45.0),
    dollop(:jam, point(58.0, -58.0), 56.0, 50.0, degrees: 45.0),
    dollop(:cream, point(58.0, 58.0), 50.0, 56.0, degrees: 45.0),
  ]
  kiwis = pieces(:kiwi, [
    (-24, 24), (-66, 20), (-112, 24), (-22, 68), (-62, 60), (-100, 68), (-24, 114), (-64, 102),
  ])
  Order {
    title: "Four Corners",
    customer: :tomas,
    request: "I couldn't choose, so I'm having four. Every one in every bite!",
    cone: :classic,
    crepe: Crepe { toppings: spreads + kiwis },
    chef_folds: creases([(332, -3), (237, 0), (7, -12)]),
  }
}

fn tall_order() -> Order {
  spreads = [dollop(:pistachio, point(-52.0, 10.0), 36.0, 104.0, degrees: 12.0)]
  berries = pieces(:strawberry, [
    (40, -112), (74, -88), (44, -62), (100, -48), (62, -22), (112, -4), (40, 18), (86, 34),
    (56, 68), (96, 76), (34, 108),
  ])
  Order {
    title: "A Tall Order",
    customer: :kenji,
    request: "A slim cone, please. I have a bicycle to steer.",
    cone: :slim,
    crepe: Crepe { toppings: spreads + berries },
    chef_folds: creases([(186, -4), (113, -3), (54, 3)]),
  }
}

fn seven_berries() -> Order {
  spreads = [dollop(:cream, point(-38.0, 34.0), 88.0, 52.0, degrees: 48.0)]
  berries = pieces(:blueberry, [
    (-62, -98), (-8, -62), (22, -116), (46, -22), (74, -78), (112, -18), (92, 52),
  ])
  Order {
    title: "Seven Berries",
    customer: :rose,
    request: "Only seven blueberries left? Then we mustn't waste one, dear.",
    cone: :classic,
    crepe: Crepe { toppings: spreads + berries },
    chef_folds: creases([(56, 9), (134, -6), (171, -16)]),
  }
}

fn cream_tea() -> Order {
  toppings = [
    dollop(:jam, point(-32.0, -88.0), 72.0, 30.0, degrees: -18.0),
    dollop(:cream, point(34.0, 86.0), 72.0, 30.0, degrees: -22.0),
  ]
  Order {
    title: "Cream Tea",
    customer: :bastien,
    request: "The cook missed the middle again. Don't leave me a dry tip.",
    cone: :classic,
    crepe: Crepe { toppings },
    chef_folds: creases([(235, -1), (358, -4), (241, 12), (124, 73)]),
  }
}

fn bullseye() -> Order {
  toppings = [
    dollop(:caramel, point(0.0, 0.0), 66.0, 62.0),
    swoosh(:cream, 108.0, 21.0, -75.0, 85.0),
    swoosh(:cream, 108.0, 21.0, 105.0, 265.0),
  ]
  Order {
    title: "Bullseye",
    customer: :amara,
    request: "Caramel in the middle, cream round the edge. Can you bring them together?",
    cone: :classic,
    crepe: Crepe { toppings },
    chef_folds: creases([(63, 9), (326, 70), (274, 35), (338, -66)]),
  }
}

fn wobbly_tooth() -> Order {
  spreads = [swoosh(:chocolate, 74.0, 50.0, 150.0, 350.0)]
  bananas = pieces(:banana, [
    (-84, 76), (-50, 50), (-54, 104), (-12, 20), (-30, 78), (-20, 118), (0, 54), (16, 116),
    (18, 84), (22, 20), (40, 52), (52, 100), (62, 18), (74, 58), (88, 84), (94, 30), (120, 14),
  ])
  Order {
    title: "Wobbly Tooth",
    customer: :pip,
    request: "My tooth is wobbly, so make it thin. Papa folds it in half, then in three.",
    cone: :wide,
    crepe: Crepe { toppings: spreads + bananas },
    chef_folds: creases([(254, 0), (18, 1), (79, -7)]),
  }
}

fn the_critic() -> Order {
  spreads = [
    swoosh(:chocolate, 100.0, 26.0, 130.0, 260.0),
    dollop(:caramel, point(8.0, -8.0), 26.0, 92.0, degrees: 24.0),
  ]
  berries = pieces(:strawberry, [
    (88, -72), (62, -22), (116, -24), (84, 22), (40, 46), (106, 62), (62, 88), (14, 112),
  ])
  Order {
    title: "The Critic",
    customer: :critic,
    request: "I have eaten four thousand crepes. I remember the faults of each.",
    cone: :classic,
    crepe: Crepe { toppings: spreads + berries },
    chef_folds: creases([(131, 5), (334, 66), (68, 16), (22, -43)]),
  }
}

// Each crease is given by the direction that it faces, in degrees, and its offset from the center.
fn creases(lines: [(Int, Int)]) -> List<Line> {
  lines.map(((degrees, offset)) => Line.facing(F64(degrees), F64(offset)))
}
