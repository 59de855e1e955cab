// A trouble, come to life.
import ./beasts
import ./forces
import ./layout { Point }
import ./trouble { Trouble }

pub view Figure(trouble: Trouble) {
  match trouble {
    :wolf => <beasts.Wolf/>
    :goat => <beasts.Goat/>
    :bees => <beasts.Bees/>
    :bear => <beasts.Bear/>
    :crow => <beasts.Crow/>
    :rat => <beasts.Rat/>
    :eel => <beasts.Eel/>
    :fire => <forces.Fire/>
    :ghost => <forces.Ghost/>
    :storm => <forces.Storm/>
    :fog => <forces.Fog/>
    :ice => <forces.Ice/>
  }
}

// Changes the light over the whole valley.
pub view Gloom(trouble: Trouble) {
  <rect class="gloom gloom-{trouble.name}" x="-2400" y="-1200" width="5400" height="3600"/>
}

pub view Apparition(trouble: Trouble, at: Point) {
  <g
    class="apparition"
    transform="translate({at.x} {at.y})"
    role="img"
    aria-label="{trouble.word} appears"
  >
    <g class="entrance"><Figure trouble={trouble}/></g>
  </g>
}
