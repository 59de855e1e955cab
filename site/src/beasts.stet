// The troubles that are animals. Each stands on the origin, and is about 200 wide and 190 tall.

pub view Wolf() {
  <circle cx="22" cy="-122" r="66" fill="#fbf3cf"/>
  <path class="wag" fill="#4c5666" d="M -40 -6 q -52 8 -58 -38 q -2 -18 8 -32 q 6 38 52 38"/>
  <path fill="#4c5666" d="M 22 -60 h 20 l 6 50 q 14 0 14 10 h -32"/>
  <path
    fill="#66728a"
    d="M -50 0 q -18 -50 22 -80 l -8 -2 q 12 -14 12 -36 h 56 q 14 34 -4 62 l 2 46 q 14 0 14 10"
  />
  <path fill="#dfe3ea" d="M 30 -112 q 18 30 0 60 l -5 -12 l -7 8 l -2 -16 l -8 4 q -2 -24 6 -40"/>
  <path fill="#566176" d="M -44 0 q -12 -44 20 -48 q 26 2 20 38 q 14 0 14 10"/>
  <g class="howl">
    <path fill="#4c5666" d="M -6 -138 l 6 -30 l 16 28"/>
    <path fill="#dfe3ea" d="M 16 -118 l 44 10 q -4 12 -44 10"/>
    <path
      fill="#66728a"
      d="M -26 -100 l -8 -12 l 9 -6 l -3 -46 l 24 24 q 22 -4 32 8 l 40 6 q 2 12 -14 13 l -30 2 l -4 16 z"
    />
    <path fill="#e6b3ad" d="M -22 -150 l 11 13 l -9 6"/>
    <path fill="white" d="M 36 -113 l 3 7 l 4 -7 M 47 -114 l 3 7 l 4 -7"/>
    <circle cx="66" cy="-125" r="5" fill="#22252c"/>
    <path fill="#ffd23f" d="M 6 -131 l 15 4 q -10 7 -15 -4"/>
  </g>
  <path class="cry" d="M 70 -172 q 9 3 11 13 M 78 -184 q 15 5 17 22"/>
}

pub view Goat() {
  <path class="legs" stroke="#cfc6b4" d="M -40 -50 v 45 M 26 -50 v 45"/>
  <path class="legs" stroke="#f3eee2" d="M -58 -56 l -4 51 M 10 -50 l -2 45"/>
  <path
    fill="#4a3b30"
    d="M -69 0 v -9 h 14 v 9 M -47 0 v -9 h 14 v 9 M 1 0 v -9 h 14 v 9 M 19 0 v -9 h 14 v 9"
  />
  <path
    fill="#f3eee2"
    d="M -64 -92 q -18 -4 -18 -22 q 14 2 26 14 q 30 -6 62 -2 l 18 -30 l 30 22 l -16 50 q -10 22 -50 20 q -66 6 -52 -52"
  />
  <path fill="#b98a5a" d="M -46 -101 q 20 -4 42 -2 q 0 30 -22 28 q -22 -4 -20 -26"/>
  <g class="butt">
    <path fill="#8a7355" d="M 46 -142 q -6 -44 -46 -34 q 28 4 30 38"/>
    <path fill="#a58d69" d="M 56 -140 q 0 -50 -40 -48 q 26 10 24 48"/>
    <path fill="#cfc6b4" d="M 66 -100 q 4 22 -2 34 q 18 -12 16 -36"/>
    <path fill="#f3eee2" d="M 26 -128 q 10 -24 34 -14 l 28 30 q 0 18 -22 14 q -36 -4 -40 -30"/>
    <path fill="#b98a5a" d="M 36 -132 q -24 -8 -34 8 q 20 8 34 0"/>
    <circle cx="56" cy="-126" r="6" fill="#ffd23f"/>
    <path class="line" d="M 53 -126 h 6 M 48 -137 l 16 6 M 70 -105 q 8 3 14 0"/>
  </g>
}

pub view Bear() {
  <g class="stamp">
    <path
      class="limbs"
      d="M -28 -40 l -8 24 M 28 -40 l 8 24 M -40 -104 q -32 -6 -38 -40 M 40 -104 q 32 -6 38 -40"
    />
    <path
      class="claws"
      d="M -89 -156 l -3 -9 M -80 -160 l -1 -10 M -70 -158 l 2 -9 M 89 -156 l 3 -9 M 80 -160 l 1 -10 M 70 -158 l -2 -9"
    />
    <ellipse cy="-72" rx="54" ry="58" fill="#7a4b2b"/>
    <ellipse cy="-60" rx="32" ry="36" fill="#a9764a"/>
    for x in [-29, 29] {
      <circle cx={x} cy="-172" r="10" fill="#c99a6a" stroke="#6a3f23" stroke-width="8"/>
    }
    <ellipse cy="-142" rx="40" ry="37" fill="#86552f"/>
    <ellipse cy="-127" rx="22" ry="20" fill="#d9b283"/>
    <ellipse cy="-120" rx="12" ry="10" fill="#6e1f1c"/>
    <path fill="white" d="M -9 -127 l 3 8 l 3 -10 M 9 -127 l -3 8 l -3 -10"/>
    <ellipse cy="-139" rx="8" ry="5.5" fill="#2a1c14"/>
    <path class="line" d="M -25 -162 l 15 7 M 25 -162 l -15 7"/>
    <path class="dots" d="M -17 -151 v 0 M 17 -151 v 0"/>
  </g>
}

pub view Crow() {
  <g class="hover">
    <path
      class="flap"
      fill="#1f2130"
      d="M 14 -84 q 30 -50 22 -98 l -14 14 l -6 -18 l -12 22 l -10 -12 q -12 50 -4 92"
    />
    <path
      class="line"
      d="M -4 -50 l 6 26 l -8 8 m 8 -8 l 9 6 M 14 -52 l 10 24 l -6 9 m 6 -9 l 10 4"
    />
    <path
      fill="#2f3247"
      d="M -40 -84 l -56 6 l 12 10 l -10 10 l 16 4 l -4 12 l 48 -16 q 50 26 80 -22 q 24 -14 14 -34 q -18 -20 -40 6 q -30 0 -60 24"
    />
    <path fill="#f0a93a" d="M 58 -118 q 24 -4 40 8 l -36 6 l 30 12 q -18 4 -34 -4"/>
    <circle cx="45" cy="-109" r="6.5" fill="white"/>
    <path class="dots" d="M 47 -109 v 0"/>
    <path
      class="flap"
      fill="#424763"
      d="M 14 -82 q 0 -62 -48 -96 l -2 20 l -18 -12 l 4 24 l -20 -8 l 10 24 l -16 0 q 24 44 62 58"
    />
  </g>
}

pub view Rat() {
  <path class="tail wag" d="M -56 -20 q -44 -2 -36 -44 q 10 -34 -6 -56"/>
  <path fill="#7d7672" d="M -56 -2 q -26 -66 26 -104 q 40 -20 66 10 q 14 50 -12 94"/>
  <ellipse cx="14" cy="-42" rx="20" ry="36" fill="#c9c0b8"/>
  <path fill="#6c6561" d="M -48 -4 q -10 -48 22 -48 q 28 6 18 48"/>
  <path class="tail" d="M -28 -4 h 30 M 18 -4 h 24 M 26 -70 l 22 -6"/>
  <g class="nibble">
    <circle cx="30" cy="-148" r="18" fill="#6c6561"/>
    <path fill="#fffbe8" d="M 66 -100 v 15 h 11 v -17"/>
    <path fill="#8c8581" d="M -10 -116 q 8 -30 44 -22 l 56 30 q -24 18 -70 16 q -30 -2 -30 -24"/>
    <circle cy="-144" r="18" fill="#eeb0ac" stroke="#8c8581" stroke-width="7"/>
    <circle cx="89" cy="-108" r="6" fill="#e78b8b"/>
    <circle cx="44" cy="-119" r="5" fill="#b8221c"/>
    <path class="line" d="M 35 -130 l 17 6"/>
    <path class="whiskers" d="M 70 -108 l -26 4 M 70 -105 l -22 14 M 76 -114 l 8 -20"/>
  </g>
}

pub view Eel() {
  <ellipse cy="-6" rx="84" ry="10" fill="#6dbcc4"/>
  <g class="wriggle">
    <path
      class="eel"
      stroke="#d8d24a"
      stroke-width="38"
      d="M -62 -26 q 46 22 84 -6 q 26 -28 -16 -50 q -52 -28 -20 -60 q 18 -14 44 -6"
    />
    <path fill="#2f6f5e" d="M -56 -38 q -26 -8 -38 -34 q -6 50 32 60"/>
    <path
      class="eel"
      stroke="#2f6f5e"
      stroke-width="28"
      d="M -62 -26 q 46 22 84 -6 q 26 -28 -16 -50 q -52 -28 -20 -60 q 18 -14 44 -6"
    />
    <path fill="#2f6f5e" d="M 10 -170 q 46 -6 64 22 l -30 4 l 24 12 q -30 14 -58 -4"/>
    <path fill="white" d="M 52 -146 l 4 6 l 3 -7 M 62 -147 l 4 6 l 3 -7"/>
    <circle cx="36" cy="-157" r="6.5" fill="#fff7b0"/>
    <path class="dots" d="M 38 -157 v 0"/>
  </g>
  <path
    class="sparks"
    d="M -56 -150 l -14 -6 l 4 -10 l -18 -8 M -52 -104 l -16 6 l -3 -11 l -20 6 M 52 -88 l 16 -10 l 4 11 l 20 -10 M 62 -44 l 16 2 l -2 11 l 18 2"
  />
}

pub view Bees() {
  for row, width in [108, 116, 106, 86, 54] key row {
    <rect
      x={-width / 2}
      y={-22 - row * 19}
      width={width}
      height="22"
      rx="11"
      fill="#e3ac45"
      stroke="#b67c26"
      stroke-width="2"
    />
  }
  <path fill="#4a2f16" d="M -14 0 v -14 a 14 14 0 0 1 28 0 v 14"/>
  for i, (x, y) in [
    (-74, -84), (72, -70), (-44, -138), (50, -128), (4, -166), (-78, -30), (74, -170),
  ]
      key i {
    <g transform="translate({x} {y}) scale({if x > 0 { -1 } else { 1 }} 1)">
      <g class="buzz" style.--number={i}>
        <path fill="#f2fbff" d="M 0 -6 q -20 -22 -4 -20 q 6 2 4 20 q 4 -26 12 -18 q 4 8 -12 18"/>
        <path fill="#2a1c14" d="M -16 -4 l -10 4 l 10 4"/>
        <ellipse rx="18" ry="12" fill="#ffcf33"/>
        <path stroke="#2a1c14" stroke-width="5" d="M -8 -10 v 20 M 2 -12 v 24"/>
        <circle cx="11" cy="-2" r="2.5" fill="#2a1c14"/>
      </g>
    </g>
  }
}
