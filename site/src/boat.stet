// The ferryman and his boat. The tiles are drawn separately, and move with it.
import ./layout { Point, pitch, seat_offset }

pub type Mood = calm | rowing | alarmed | glad

pub view Boat(at: Point, seats: Int, mood: Mood) {
  live half = seats * pitch / 2 + 56

  <g class="boat {mood.name}" style.translate="{at.x}px {at.y}px" aria-hidden="true">
    <ellipse class="wake" cy="38" rx={@half + 4} ry="13"/>
    for seat in 0..seats {
      offset = seat_offset(seat, seats)
      <rect class="seat" x={offset.x - 25} y={offset.y - 25} width="50" height="52" rx="9"/>
    }
    <g transform="translate({50 - @half} 6)"><Ferryman/></g>
    <path
      fill="#8a5430"
      d="M {-@half - 10} -12 q 20 16 44 16 H {@half - 30} q 30 0 48 -24 q -8 54 -56 60 H {42 - @half} q -44 -4 -52 -52"
    />
    <path class="plank" d="M {14 - @half} 22 H {@half - 8}"/>
    <path class="gunwale" d="M {-@half - 10} -12 q 20 17 44 17 H {@half - 30} q 30 0 48 -25"/>
    <g transform="translate({34 - @half} -40)">
      <g class="oar">
        <path d="M 10 -16 L -34 62" stroke="#d9ab6a" stroke-width="5" stroke-linecap="round"/>
        <path d="M -31 57 L -45 82" stroke="#d9ab6a" stroke-width="13" stroke-linecap="round"/>
        <circle r="6.5" fill="#f0bf98"/>
      </g>
    </g>
  </g>
}

view Ferryman() {
  <g class="ferryman">
    <path fill="#e59a2f" d="M -21 0 q -4 -58 21 -62 q 25 4 21 62"/>
    <path fill="#c9452f" d="M -13 -60 q 13 9 26 0 l -13 22"/>
    <circle cy="-74" r="16" fill="#f0bf98"/>
    <path fill="#f4efe4" d="M -16 -74 q -1 26 17 27 q 16 -1 15 -27 q -6 8 -15 5 q -10 3 -17 -5"/>
    <circle cx="2" cy="-72" r="3.6" fill="#e29a78"/>
    <g class="eyes" fill="#33261c">
      <circle cx="-5" cy="-78" r="1.9"/>
      <circle cx="8" cy="-78" r="1.9"/>
    </g>
    <ellipse class="mouth" cx="2" cy="-62" rx="3.5" ry="4.5" fill="#7a2c22"/>
    <g class="hat">
      <path fill="#e8bf5c" d="M -14 -88 q 1 -17 14 -17 q 13 0 14 17"/>
      <path fill="#c9452f" d="M -14 -88 l 1 -6 h 26 l 1 6"/>
      <ellipse cy="-86" rx="28" ry="4.5" fill="#dcae48"/>
    </g>
  </g>
}
