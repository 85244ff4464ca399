// The water, the banks and the log. Only the log and the banks get in a frog's way.
import ../rules/frogs { Name }
import ../rules/pond

const shore =
  "M 84 24 Q 200 12 330 24 T 620 22 T 880 26 Q 938 28 936 92 Q 946 240 936 400 T 938 712"
    + " Q 938 778 872 776 Q 700 786 540 777 T 250 779 T 86 775 Q 22 776 25 706 Q 14 560 24 400"
    + " T 23 88 Q 24 26 84 24 Z"

// Each is a position and a turn.
const wavelets = [
  (150, 250), (300, 370), (640, 310), (790, 220), (520, 470), (760, 420), (130, 690), (700, 730),
  (250, 110),
]

const reeds = [
  (26, 30, 135), (936, 36, -135), (20, 330, 90), (944, 300, -90), (30, 774, 45), (934, 776, -45),
  (720, 10, 180),
]

const stones = [
  (180, 10, 17), (208, 14, 10), (950, 580, 15), (946, 606, 9), (12, 600, 13), (330, 791, 14),
  (640, 792, 11),
]

pub view Water() {
  <defs>
    <radialGradient id="depth" cx="50%" cy="35%" r="75%">
      <stop offset="0" stop-color="#1d7686"/>
      <stop offset="1" stop-color="#3aa39b"/>
    </radialGradient>
  </defs>
  <rect class="grass" width={pond.width} height={pond.height}/>
  <path class="shore" d={shore} fill="url(#depth)"/>
  for (x, y) in wavelets key x {
    <path class="wavelet" d="M {x} {y} q 10 7 20 0 q 10 7 20 0 m -24 14 q 10 7 20 0"/>
  }
  for name in Name.all {
    <LilyPad x={name.start.x} y={name.start.y} turn={Int(name) * 137}/>
  }
  for (x, y, size) in stones key x {
    <ellipse class="stone" cx={x} cy={y} rx={size} ry={size * 4 / 5}/>
  }
  for (x, y, turn) in reeds key x { <Reeds x={x} y={y} turn={turn}/> }
  <Blossom x={110} y={745}/>
  <Blossom x={868} y={92}/>
}

view LilyPad(x: Int, y: Int, turn: Int) {
  <path
    class="pad"
    transform="translate({x} {y}) rotate({turn})"
    d="M 0 -4 L 9 -39 A 40 40 0 1 1 -9 -39 Z"
  />
}

view Reeds(x: Int, y: Int, turn: Int) {
  <g transform="translate({x} {y}) rotate({turn})">
    for lean in [-64, -36, -10, 16, 42, 68] {
      <path
        class="reed"
        transform="rotate({lean})"
        d="M -4 8 Q -7 -24 3 {lean.abs() / 3 - 58} Q 4 -20 4 8 Z"
      />
    }
    <path class="cattail" d="M -13 -34 l -6 -16 M 17 -30 l 8 -15"/>
  </g>
}

view Blossom(x: Int, y: Int) {
  <g transform="translate({x} {y})">
    for petal in 0..8 {
      <ellipse class="petal" transform="rotate({petal * 45})" cy="-10" rx="5" ry="10"/>
    }
    <circle class="pollen" r="5"/>
  </g>
}

pub view Trunk() {
  <g transform="translate({pond.log_x} {pond.log_y})">
    <ellipse class="wake" rx="172" ry="62"/>
    <Capsule class="trunk-shadow" transform="translate(4 9)"/>
    <path class="twig" d="M -52 -30 l -16 -26 m 7 11 l 12 -12"/>
    <path class="leaf" d="M -49 -57 q 4 -18 24 -15 q -4 19 -24 15"/>
    <Capsule class="bark"/>
    <path class="sheen" d="M -106 -25 H 92"/>
    <path
      class="grain"
      d="M -112 -10 q 30 -6 64 0 t 70 -2 M -20 8 q 40 6 104 -1 M -116 16 q 24 6 58 2 M -36 27 h 96 M 44 -14 h 44"
    />
    <ellipse class="cut" cx="116" rx="20" ry="33"/>
    <ellipse class="ring" cx="116" rx="12" ry="21"/>
    <ellipse class="ring" cx="116" rx="5" ry="9"/>
  </g>
}

// The log's outline is drawn from the same measurements as the rules use.
view Capsule(...rect) {
  half = pond.log_half_length + pond.log_radius
  <rect
    x={-half}
    y={-pond.log_radius}
    width={2 * half}
    height={2 * pond.log_radius}
    rx={pond.log_radius}
    ...
  />
}

const fireflies = [
  (90, 120), (860, 210), (230, 60), (700, 70), (60, 420), (900, 470), (480, 745), (770, 330),
  (160, 290),
]

// The light fades toward sundown, and the fireflies come out. The log and the frogs stay lit.
pub view Dusk(lateness: F64) {
  <rect class="dusk" width={pond.width} height={pond.height} opacity={0.55 * lateness * lateness}/>
  for i, (x, y) in fireflies key i {
    if lateness > 0.7 + 0.03 * F64(i) {
      <circle class="firefly" cx={x} cy={y} r="3.5" style.animation-delay="{-i * 700}ms"/>
    }
  }
}
