// The sky, the banks and the river. They run far past the picture's edges, to fill any window.

pub view Scenery() {
  <g aria-hidden="true">
    <Sky/>
    <FarBank/>
    <Water/>
    <NearBank/>
    <Jetty x={470} y={280} length={106}/>
    <Jetty x={470} y={566} length={50}/>
  </g>
}

view Sky() {
  <linearGradient id="sky" gradientUnits="userSpaceOnUse" x1="0" y1="-60" x2="0" y2="130">
    <stop offset="0" stop-color="#9fd3dc"/>
    <stop offset="1" stop-color="#fbecc0"/>
  </linearGradient>
  <rect x="-2400" y="-1200" width="5400" height="1400" fill="url(#sky)"/>
  <circle cx="505" cy="58" r="46" fill="#fff6d6" opacity="0.5"/>
  <circle cx="505" cy="58" r="30" fill="#fff3c2"/>
  for (x, y) in [(-520, 44), (-170, 26), (110, 42), (380, 22), (720, 46), (1060, 30)] key x {
    <path
      class="cloud"
      d="M {x} {y} h 96 a 13 13 0 0 0 -17 -14 a 22 22 0 0 0 -40 -7 a 16 16 0 0 0 -26 9 a 11 11 0 0 0 -13 12"
    />
  }
}

view FarBank() {
  <path fill="#a9c7a4" d="M -2400 96 {waves(9, 300, 62)} V 300 H -2400"/>
  <path fill="#8fba83" d="M -2520 112 {waves(14, 210, 30)} V 300 H -2520"/>
  <path fill="#9cc468" d="M -2400 128 {waves(7, 420, 12)} V 320 H -2400"/>
  for (x, y, size) in [
    (-700, 150, 1.0), (-610, 176, 1.3), (-430, 146, 0.9), (-330, 190, 1.4), (-150, 142, 0.8),
    (-84, 180, 1.25), (-24, 148, 0.9), (28, 134, 0.7), (572, 136, 0.75), (628, 160, 1.05),
    (700, 196, 1.4), (790, 146, 0.85), (950, 180, 1.25), (1120, 146, 0.9), (1260, 184, 1.3),
  ]
      key x {
    <g transform="translate({x} {y}) scale({size})">
      <ellipse rx="24" ry="5" fill="#7fa957"/>
      <path d="M -4 0 v -14 h 8 v 14" fill="#6b4a30"/>
      <path
        d="M -26 -10 l 15 -24 h -9 l 13 -22 h -7 l 14 -26 l 14 26 h -7 l 13 22 h -9 l 15 24"
        fill="#477a52"
      />
      <path d="M 0 -82 l 14 26 h -7 l 13 22 h -9 l 15 24 h -26" fill="#396847"/>
    </g>
  }
  <Tufts y={268}/>
}

view Water() {
  <linearGradient id="water" x1="0" y1="0" x2="0" y2="1">
    <stop offset="0" stop-color="#6dbcc4"/>
    <stop offset="1" stop-color="#3a8aa6"/>
  </linearGradient>
  <pattern id="ripples" width="260" height="110" patternUnits="userSpaceOnUse">
    <path
      class="ripple"
      d="M 14 18 q 9 6 18 0 q 9 6 18 0 M 150 44 q 9 6 18 0 q 9 6 18 0 q 9 6 18 0 M 70 84 q 9 6 18 0 M 206 96 q 9 6 18 0"
    />
  </pattern>
  <path fill="#e6d29c" d="M -2400 286 {waves(18, 150, 9)} V 400 H -2400"/>
  <path fill="#bfe5df" d="M -2420 298 {waves(18, 150, 9)} V 400 H -2420"/>
  <path fill="url(#water)" d="M -2430 303 {waves(18, 150, 9)} V 640 H -2430"/>
  <rect class="current" x="-2600" y="322" width="5600" height="262" fill="url(#ripples)"/>
  for (x, y) in [
    (-380, 420), (-110, 350), (-62, 372), (14, 470), (596, 340), (668, 520), (720, 500), (960, 400),
  ]
      key x {
    <path fill="#5ea263" d="M {x} {y} l 15 -6 a 21 10 0 1 0 5 3 z"/>
  }
}

view NearBank() {
  <path fill="#bfe5df" d="M -2400 588 {waves(16, 170, 8)} V 700 H -2400"/>
  <path fill="#e6d29c" d="M -2410 594 {waves(16, 170, 8)} V 700 H -2410"/>
  <path class="meadow" d="M -2440 606 {waves(16, 170, 8)} V 2400 H -2440"/>
  for x in [-560, -250, -40, 22, 574, 640, 880, 1180] key x {
    <g transform="translate({x} 616)">
      <g class="reeds">
        <path d="M 0 0 q -2 -34 -10 -56 M 6 0 q 0 -40 4 -70 M 12 0 q 6 -26 16 -44 M -5 0 q -6 -20 -18 -30"/>
        <path class="heads" d="M -8 -50 l -5 -14 M 9 -62 l 2 -15"/>
      </g>
    </g>
  }
  <Tufts y={690}/>
  <Tufts y={800}/>
}

view Jetty(x: Int, y: Int, length: Int) {
  <g transform="translate({x} {y})">
    <rect x="4" y="8" width="56" height={length} rx="4" fill="#1f4d5c" opacity="0.2"/>
    for top in 0..length by 13 {
      <rect y={top} width="56" height="11.5" rx="2" fill="#c39a62"/>
    }
    <path
      class="posts"
      d="M 0 -8 v 18 M 56 -8 v 18 M 0 {length - 14} v 22 M 56 {length - 14} v 22"
    />
  </g>
}

// Grass and daisies, scattered along a line by a sum that only has to look irregular.
view Tufts(y: Int) {
  for i in -12..22 {
    <g transform="translate({i * 83 + (i * i * 29 + y) % 47} {y - (i * i * 37 + y) % 70})">
      if (i + y) % 3 == 0 {
        <circle r="4.5" fill="#fffaf0"/>
        <circle r="1.8" fill="#f0b93a"/>
      } else {
        <path class="tuft" d="M 0 0 l -4 -8 m 4 8 v -11 m 0 11 l 5 -8"/>
      }
    </g>
  }
}

// A rolling line of `count` hills, each `half` wide, with a dip of the same width after it.
fn waves(count: Int, half: Int, rise: Int) -> Text {
  "q {half / 2} {-rise} {half} 0 t {half} 0 ".repeat(count)
}
