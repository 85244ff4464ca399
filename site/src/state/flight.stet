// The hop that's in the air. It counts as soon as it's made, and this only plays it out.
import ../rules/game { Game }
import ../rules/hops { Hop, Wash }
import ../rules/motion
import ../rules/noises
import ./news
import ./sound

pub data Flight { before: Game, after: Game, hop: Hop, washes: List<Wash> }

pub var under_way: Flight? = none

// This is in seconds.
pub var elapsed = 0.0

pub fn begin(take flight: Flight) {
  @under_way = flight
  @elapsed = 0.0
}

pub fn cancel() { @under_way = none }

task fly {
  run while @under_way is not none

  Flight { before, after, hop, washes } = copy @under_way else return
  sound.make(:snap)
  await animate_until(motion.flight_seconds(hop))
  sound.make(noises.at_touchdown(hop))
  await animate_until(motion.seconds(hop))
  if noises.at_rest(hop, after) is some(noise) { sound.make(noise) }
  news.tell_of_hop(before, after, hop, washes)
  @under_way = none
}

fn animate_until(seconds: F64) {
  var last_frame = await Window.next_frame()
  while @elapsed < seconds {
    now = await Window.next_frame()

    // A hidden tab gets no frames, so a long gap counts as a short one.
    @elapsed += min(now - last_frame, 250.0) / 1000.0
    last_frame = now
  }
}
