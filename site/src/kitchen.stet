// The order that's being made.
import ./paint/layers { Skin }
import ./rules/bundle { Bundle }
import ./rules/menu
import ./screen

pub var order = menu.orders[0]

pub live folded = Bundle(@order.crepe)
pub live skin = Skin { batter: screen.batter, crepe: @order.crepe }
