// The letter tiles.
import ./layout { Gap, Spot }

// `number` staggers the tile's animations. `on.pick` is told whether a pointer did the picking.
pub view LetterTile(
  letter: u8,
  number: Int,
  spot: Spot,
  label: Str,
  is_in_reach: Bool,
  on.pick: Bool,
) {
  <g
    class="tile {spot.pose.name}"
    style.translate="{spot.at.x}px {spot.at.y}px"
    style.--number={number}
    id="tile-{number}"
    role="button"
    tabindex={if is_in_reach { 0 } else { -1 }}
    aria-label={label}
    on.click={on.pick(true)}
    on.keydown.enter.prevent={if not event.repeat { on.pick(false) }}
    on.keydown.space.prevent={if not event.repeat { on.pick(false) }}
  >
    <g class="body">
      <g class="eyes">
        <circle cx="-9" cy="-29" r="7"/>
        <circle cx="9" cy="-29" r="7"/>
        <path class="pupils" d="M -9 -31 v 1 M 9 -31 v 1"/>
      </g>
      <rect class="edge" x="-27" y="-23" width="54" height="52" rx="9"/>
      <rect class="face" x="-27" y="-27" width="54" height="50" rx="9"/>
      <text y="11">{Char(letter)}</text>
    </g>
  </g>
}

// The outline of a letter that an unattended bank wishes it had.
pub view MissingTile(gap: Gap) {
  <g class="missing" transform="translate({gap.at.x} {gap.at.y})" aria-hidden="true">
    <rect x="-25" y="-25" width="50" height="52" rx="9"/>
    <text y="11">{Char(gap.letter)}</text>
  </g>
}
