// A frog as it's seen from above. It's a disk at the origin, as large as the rules take it to be.
import ../rules/frogs { Name, Side }
import ../rules/pond

pub type Pose = sitting | squashed | leaping

pub view FrogFromAbove(
  name: Name,
  pose: Pose = :sitting,
  facing: F64 = 0.0,
  is_dizzy: Bool = false,
) {
  <g class="frog side-{name.side.name} {pose.name}" class.dizzy={is_dizzy}>
    <g transform="rotate({facing.round()})">
      if pose == :leaping { <StretchedLegs/> } else { <Toes/> }
      <circle class="body" r={pond.frog_radius - 1}/>
      <path
        class="haunch"
        d="M -33 4 Q -15 6 -15 30 A 34 34 0 0 1 -33 4 M 33 4 Q 15 6 15 30 A 34 34 0 0 0 33 4"
      />
      <Markings side={name.side}/>
      <path class="line" d="M -8 -28 Q 0 -32 8 -28"/>
      for x in [-17, 17] {
        <Eye x={x} is_shut={pose == :squashed} is_dizzy={is_dizzy}/>
      }
    </g>
    <text y="8">{name.letter()}</text>
    if is_dizzy { <Stars/> }
  </g>
}

// These go round the rim, so that some still show when the frog is pinned.
view Stars() {
  <g class="stars">
    for bearing in [0, 72, 144, 216, 288] {
      <path
        transform="rotate({bearing}) translate(0 -34)"
        d="M 0 -9 L 2.6 -3.6 L 8.6 -2.8 L 4.3 1.4 L 5.3 7.3 L 0 4.5 L -5.3 7.3 L -4.3 1.4 L -8.6 -2.8 L -2.6 -3.6 Z"
      />
    }
  </g>
}

view Toes() {
  for mirror in [1, -1] {
    <g class="toes" transform="scale({mirror} 1)">
      <circle cx="33" cy="-16" r="3.5"/>
      <circle cx="36" cy="-9" r="3.5"/>
      <circle cx="30" cy="22" r="3.8"/>
      <circle cx="25" cy="28" r="3.8"/>
      <circle cx="18" cy="32" r="3.8"/>
    </g>
  }
}

view StretchedLegs() {
  for mirror in [1, -1] {
    <path
      class="legs"
      transform="scale({mirror} 1)"
      d="M 20 22 L 31 44 L 19 64 m 0 0 l -6 11 m 6 -11 l 2 13 m -2 -13 l 9 9 M 28 -12 L 42 -24 L 40 -36"
    />
  }
}

view Markings(side: Side) {
  match side {
    :green => <g class="spots">
      <circle cx="-23" cy="-5" r="3.5"/>
      <circle cx="23" cy="-4" r="4"/>
      <circle cx="-4" cy="25" r="3.5"/>
      <circle cx="6" cy="20" r="2.5"/>
      <circle cx="1" cy="-17" r="2.5"/>
    </g>
    :orange => <path
      class="stripes"
      d="M -29 -6 l 11 2 M 29 -6 l -11 2 M -8 20 q 8 5 16 0 M -5 27 q 5 3 10 0"
    />
  }
}

view Eye(x: Int, is_shut: Bool, is_dizzy: Bool) {
  <g transform="translate({x} -23)">
    <circle class="lid" r="10"/>
    if is_shut {
      <path class="line" d="M -4 -4 l 8 8 m 0 -8 l -8 8"/>
    } else if is_dizzy {
      <circle class="white" r="8.5"/>
      <path
        class="swirl"
        d="M 0 0 a 1.5 1.5 0 0 1 3 0 a 3 3 0 0 1 -6 0 a 4.5 4.5 0 0 1 9 0 a 6 6 0 0 1 -6 6"
      />
    } else {
      <circle class="white" r="7"/>
      <circle class="pupil" cy="-2" r="4"/>
    }
  </g>
}
