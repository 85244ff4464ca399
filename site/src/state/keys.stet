// The keyboard's shortcuts. They're all letters, so the sliders and buttons keep their own keys.
import widgets/shortcuts { Command }
import ../rules/hops
import ./aim

pub type Action = next_frog | next_press | left | right | harder | softer | hop

pub const commands: List<Command<Action>> = [
  Command { id: :next_frog, label: "Next free frog", keys: "f" },
  Command { id: :next_press, label: "Lob, leap, skim or flop", keys: "r" },
  Command { id: :left, label: "Turn left", keys: "a" },
  Command { id: :right, label: "Turn right", keys: "d" },
  Command { id: :harder, label: "Press harder", keys: "w" },
  Command { id: :softer, label: "Press more softly", keys: "s" },
  Command { id: :hop, label: "Hop", keys: "h" },
]

const step = 2

var listener = shortcuts.Listener()

pub fn handle(event: KeyEvent) {
  wanted = @listener.press(event, commands) else return
  now = aim.move?.aim else return
  match wanted {
    :next_frog => aim.pick_next()
    :next_press => aim.next_press()
    :left => aim.set_angle(hops.nearest_angle(F64(now.angle - step)))
    :right => aim.set_angle(hops.nearest_angle(F64(now.angle + step)))
    :harder => aim.set_strength(hops.nearest_strength(F64(now.strength + step)))
    :softer => aim.set_strength(hops.nearest_strength(F64(now.strength - step)))
    // A key that's held down mustn't play the next turn too.
    :hop => if not event.repeat { aim.release() }
  }
}
