// The keyboard's shortcuts. With these, the whole game can be played without a pointer.
import widgets/list_keys
import widgets/shortcuts { Command }
import ./counter/serving
import ./geometry/plane { point }
import ./hands
import ./kitchen
import ./knife
import ./screen
import ./tools

pub type Action =
  | move_pin(right: F64, down: F64)
  | turn_knife(degrees: Int)
  | fold
  | choose(list_keys.Move)
  | slide(distance: F64)
  | swing(degrees: F64)
  | remove
  | cancel
  | undo
  | redo
  | turn_over
  | x_ray
  | hint
  | serve

// The pin moves this many millimeters at a time.
const step = 3.0

pub const commands: List<Command<Action>> = [
  Command { id: :move_pin(-step, 0.0), label: "Move the pin left", keys: "left" },
  Command { id: :move_pin(step, 0.0), label: "Move the pin right", keys: "right" },
  Command { id: :move_pin(0.0, -step), label: "Move the pin up", keys: "up" },
  Command { id: :move_pin(0.0, step), label: "Move the pin down", keys: "down" },
  Command { id: :turn_knife(-3), label: "Turn the cut left", keys: "a" },
  Command { id: :turn_knife(3), label: "Turn the cut right", keys: "d" },
  Command { id: :fold, label: "Fold along the cut", keys: "f" },
  Command { id: :choose(:next), label: "Choose the next fold", keys: "n" },
  Command { id: :choose(:previous), label: "Choose the previous fold", keys: "p" },
  Command { id: :slide(1.0), label: "Slide it 1 mm, to lift less", keys: "l" },
  Command { id: :slide(-1.0), label: "Slide it 1 mm, to lift more", keys: "m" },
  Command { id: :swing(-1.0), label: "Swing it 1° left", keys: "q" },
  Command { id: :swing(1.0), label: "Swing it 1° right", keys: "e" },
  Command { id: :remove, label: "Remove it", keys: "r" },
  Command { id: :cancel, label: "Cancel a drag, or stop adjusting", keys: "escape" },
  Command { id: :undo, label: "Undo", keys: "mod+z" },
  Command { id: :redo, label: "Redo", keys: "mod+shift+z" },
  Command { id: :turn_over, label: "Turn over", keys: "t" },
  Command { id: :x_ray, label: "X-ray", keys: "x" },
  Command { id: :hint, label: "Hint", keys: "h" },
  Command { id: :serve, label: "Serve", keys: "s" },
]

var listener = shortcuts.Listener()

// The crepe can't be touched once it has been served.
pub fn press(event: KeyEvent) {
  if serving.served is not none { return }
  chosen = @listener.press(event, commands) else return
  repeats = chosen is :move_pin(_, _) | :turn_knife(_) | :slide(_) | :swing(_) | :undo | :redo
  if repeats or not event.repeat { run(chosen, event.repeat) }
}

fn run(chosen: Action, is_repeat: Bool) {
  match chosen {
    :move_pin(right, down) => knife.nudge(point(right, down))
    :turn_knife(degrees) => knife.turn_to(knife.degrees + degrees)
    :fold => knife.fold_along()
    :choose(way) => choose_fold(way)
    :slide(distance) => tools.slide_chosen(distance, is_repeat)
    :swing(degrees) => tools.swing_chosen(degrees, is_repeat)
    :remove => tools.remove_chosen()
    :cancel => if hands.drag is not none {
      hands.cancel_drag()
    } else if hands.chosen is not none {
      hands.leave()
    }
    :undo => tools.undo()
    :redo => tools.redo()
    :turn_over => tools.make(:turn_over)
    :x_ray => screen.toggle_x_ray()
    :hint => tools.follow_chef()
    :serve => serving.serve()
  }
}

fn choose_fold(way: list_keys.Move) {
  moves = kitchen.work.moves
  found = list_keys.item_after(way, hands.chosen, moves.size, :wrap, at => moves[at] is :fold(_))
  hands.choose(found else return)
}
