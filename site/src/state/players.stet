// Who plays each side, and whose hop the game is waiting for.
import ../rules/frogs { Side }
import ./flight
import ./play

pub fn is_page(side: Side) -> Bool { side == :orange and play.page_skill is not none }

pub fn name(side: Side) -> Text {
  skill = play.page_skill else return side.title
  if is_page(side) { skill.title } else { "You" }
}

live awaits_hop =
  flight.under_way is none and not play.current.is_over() and not play.current.must_pass()

pub live awaits_page = @awaits_hop and is_page(play.current.turn())
pub live awaits_person = @awaits_hop and not @awaits_page
