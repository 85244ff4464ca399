// Pulling a frog back with a mouse or a finger.
import widgets/toasts
import ../rules/frogs { Name }
import ../rules/pond
import ../rules/pull
import ../rules/vector { Vector }
import ./aim
import ./play
import ./players

// A pointer that has moved fewer pixels than this is tapping a frog, and not pulling it. These are
// the screen's, since a finger slips just as far when the pond is drawn small.
const least_move = 12.0

data Grip { pointer_id: Int, name: Name, first_pixel: Vector, has_moved: Bool = false }

var grip: Grip? = none

pub live is_held = @grip is not none

fn pixel_of(event: PointerEvent) -> Vector { Vector { x: event.x, y: event.y } }

// The point in the pond, which may be drawn at any size.
fn point_of(event: PointerEvent) -> Vector { pixel_of(event) * (F64(pond.width) / event.width) }

pub fn grab(event: PointerEvent) {
  // A pointer that goes down again was let go where the page couldn't hear it.
  if @grip?.pointer_id == event.id { cancel() }

  if event.button != 0 or not players.awaits_person or @is_held { return }
  name = pull.frog_at(play.current, point_of(event)) else return
  if not play.current.may_hop(name) {
    toasts.show(why_not(name), duration: 3s)
    return
  }

  aim.pick(name)
  @grip = Grip { pointer_id: event.id, name, first_pixel: pixel_of(event) }
}

fn why_not(name: Name) -> Text {
  turn = play.current.turn()
  if name.side != turn {
    return "{name.title} is {name.side.name}, and it's {turn.title}'s turn."
  }

  if play.current.dizzy.has(name) { return "{name.title} is dizzy, and can't hop this turn." }
  "{name.title} can't hop from under another frog."
}

pub fn follow(event: PointerEvent) {
  held = @grip else return
  if held.pointer_id != event.id { return }
  if not held.has_moved and (pixel_of(event) - held.first_pixel).length() < least_move { return }

  frog = play.current.frog(held.name).spot() else return
  @grip = Grip { ..held, has_moved: true }
  match pull.pull(frog.point(), point_of(event)) {
    some((angle, strength)) => aim.pull(held.name, angle, strength)
    none => aim.slacken()
  }
}

pub fn let_go(event: PointerEvent) {
  if @grip?.pointer_id != event.id { return }
  if aim.is_pulled { aim.release() }
  cancel()
}

pub fn cancel() {
  @grip = none
  aim.slacken()
}

// The browser's menu swallows a release. A finger that rests on the pond sends this event too, but
// gets no menu, and may still go on to pull.
pub fn give_way_to_menu(event: PointerEvent) {
  if not event.touch { cancel() }
}

// A pull doesn't outlive its turn, or a visit to another window, where its end may go unheard.
task cancel_when_interrupted {
  restart on play.current

  loop {
    cancel()
    await Window.wait_for(["blur"])
  }
}

// Letting go plays the aim, so a pull ends if a key or a button takes the aim to another frog.
task cancel_when_another_is_chosen {
  run while @is_held and @grip?.name != aim.move?.name

  cancel()
}
