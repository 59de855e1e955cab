// The troubles that are weather, or worse. They're the same size as those in beasts.stet.

const flame = "M 0 0 q -66 0 -62 -62 q 2 -22 14 -40 q 4 18 14 24 q -8 -62 38 -108 q -4 42 26 70 q 8 -10 8 -26 q 28 40 24 82 q -4 60 -62 60"

pub view Fire() {
  for x in [-66, 66] {
    <g transform="translate({x} 0) scale(0.48)"><path class="flicker" fill="#e8702a" d={flame}/></g>
  }
  for layer, color in [Flame.outer, Flame.middle, Flame.core] key layer {
    <g transform="scale({1.0 - F64(layer) * 0.29})">
      <path class="flicker" style.--number={layer + 1} fill={color.fill} d={flame}/>
    </g>
  }
  for i, x in [-52, -26, 34, 58] key i {
    <circle class="ember" style.--number={i} cx={x} cy="-120" r="4" fill="#ffc53d"/>
  }
}

table Flame | fill: Literal {
  outer     | "#d93d1f"
  middle    | "#f68b1f"
  core      | "#ffe066"
}

pub view Ghost() {
  <g class="haunt">
    <path
      fill="#f4f6ff"
      stroke="#aab3d6"
      stroke-width="3"
      d="M -50 -122 a 50 56 0 0 1 100 0 q 22 -2 34 -22 q 12 38 -30 60 q 0 36 12 66 q -16 8 -28 -10 q -16 26 -34 2 q -18 24 -34 -2 q -16 18 -36 8 q 14 -30 12 -64 q -42 -22 -30 -60 q 12 20 34 22"
    />
    <ellipse cx="-18" cy="-130" rx="9" ry="14" fill="#2c2a4a"/>
    <ellipse cx="18" cy="-130" rx="9" ry="14" fill="#2c2a4a"/>
    <ellipse cy="-92" rx="12" ry="17" fill="#2c2a4a"/>
  </g>
}

const cloud =
  "M -66 0 a 28 28 0 0 1 -2 -56 a 36 36 0 0 1 62 -22 a 34 34 0 0 1 62 16 a 31 31 0 0 1 10 62 z"

pub view Storm() {
  <path
    class="rain"
    d="M -62 -96 l -22 92 M -36 -96 l -22 88 M 40 -96 l -22 92 M 66 -96 l -22 84 M 88 -104 l -22 96"
  />
  <path class="bolt" fill="#ffd92e" d="M -6 -104 l -24 54 h 22 l -14 50 l 52 -68 h -24 l 20 -36"/>
  <g transform="translate(0 -96)">
    <path fill="#4b5468" d={cloud}/>
    <path fill="#ffe98a" d="M -36 -46 l 26 10 q -20 14 -26 -10 M 36 -46 l -26 10 q 20 14 26 -10"/>
    <path class="frown" d="M -14 -12 q 14 -14 28 0"/>
  </g>
}

pub view Fog() {
  <g transform="translate(0 -78)">
    <path fill="#d5dbdf" stroke="#9eabb3" stroke-width="3" d={cloud}/>
    <path class="lids" d="M -36 -42 q 11 10 22 0 M 14 -42 q 11 10 22 0"/>
    <ellipse cy="-20" rx="7" ry="9" fill="#6f7d87"/>
  </g>
  for i, (x, length) in [(-88, 136), (-52, 142), (-78, 124)] key i {
    <path class="wisp" style.--number={i} d="M {x} {i * 23 - 59} h {length}"/>
  }
}

pub view Ice() {
  for (x, lean, size) in [
    (-52, -24, 0.55), (54, 26, 0.6), (-26, -11, 0.78), (28, 12, 0.82), (0, 0, 1.0),
  ]
      key x {
    <g transform="translate({x} -4) rotate({lean}) scale({size})">
      <path
        fill="#bfe9f7"
        stroke="#5aa9cf"
        stroke-width="3"
        d="M -18 0 l -9 -136 l 27 -46 l 27 46 l -9 136"
      />
      <path fill="#86cbe8" d="M 0 0 v -180 l 26 44 l -9 136"/>
      <path stroke="white" stroke-width="4" d="M -15 -128 l 3 44"/>
    </g>
  }
  <path
    fill="#f4fbff"
    stroke="#a9d5e8"
    stroke-width="2"
    d="M -92 0 q 8 -24 40 -16 q 22 -18 52 -6 q 30 -12 52 6 q 32 -8 40 16 z"
  />
  for i, (x, y) in [(-66, -140), (68, -156), (88, -100)] key i {
    <path
      class="glint"
      style.--number={i}
      d="M {x} {y - 13} v 26 m -11 -20 l 22 14 m 0 -14 l -22 14"
    />
  }
}
