// The picture of the river, with the game laid out on it.
import ./boat { Boat, Mood }
import ./ferry
import ./game { Tile }
import ./helm
import ./layout
import ./mishap { Apparition, Gloom }
import ./puzzle { letter_count }
import ./scenery { Scenery }
import ./tiles { LetterTile, MissingTile }
import ./trouble { Trouble }

live arranged = layout.arrange(ferry.game, ferry.phase, ferry.river.first_row_size())

// If a bank can make several troubles, the first that's posted is the one that appears.
live loose: Trouble? = if ferry.phase is :adrift(troubles) { troubles[0] } else { none }

live mood: Mood = match ferry.phase {
  :moored => if ferry.is_celebrating { :glad } else { :calm }
  :crossing(_) => :rowing
  :adrift(_) => :alarmed
}

pub view Scene() {
  <svg
    class="scene mishap-{@loose?.name else "none"}"
    class.celebrating={ferry.is_celebrating}
    class.under-way={ferry.phase != :moored}
    style.--crossing="{ferry.crossing_time.ms()}ms"
    viewBox="0 0 {layout.width} {layout.height}"
    role="group"
    aria-label="The river"
  >
    <Scenery/>
    if ferry.game.route.is_empty() { <Signpost/> }
    if @loose is some(trouble) { <Gloom trouble={trouble}/> }
    <Boat at={@arranged.boat} seats={ferry.game.puzzle.seats} mood={@mood}/>
    for hollow in @arranged.hollows key (hollow.x, hollow.y) {
      <rect class="hollow" x={hollow.x - 25} y={hollow.y - 24} width="50" height="50" rx="9"/>
    }
    for gap in @arranged.gaps key (gap.at.x, gap.at.y, gap.letter) { <MissingTile gap={gap}/> }
    if @loose is some(trouble) {
      <Apparition trouble={trouble} at={layout.stage(ferry.game.side())}/>
    }
    for tile in 0..letter_count {
      <LetterTile
        letter={ferry.game.puzzle.cargo[tile]}
        number={tile}
        spot={@arranged.spots[tile]}
        label={label(tile)}
        is_in_reach={not ferry.game.there.has(tile)}
        on.pick={
          ferry.pick(tile)
          if value { helm.focus() }
        }
      />
    }
  </svg>
}

// Until the first crossing, the far bank is empty and has room to say what the game is.
view Signpost() {
  <g class="signpost" transform="translate({layout.middle} 150)">
    <path d="M -150 60 v 56 M 150 60 v 56"/>
    <rect x="-214" width="428" height="92" rx="8"/>
    <text y="39">"Bring all twelve letters over here."</text>
    <text y="70" class="warning">"Never leave a bank able to spell trouble."</text>
  </g>
}

fn label(tile: Tile) -> Text {
  game = ferry.game
  letter = Char(game.puzzle.cargo[tile])
  if game.boat.has(tile) { return "{letter} in the boat" }
  side = if game.here.has(tile) { game.side() } else { game.side().other }
  "{letter} on the {side.name} bank"
}
