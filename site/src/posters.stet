// The troubles that are posted for this river.
import ./ferry
import ./mishap { Figure }
import ./trouble { Trouble }

pub view Posters() {
  <section aria-labelledby="posted">
    <h2 id="posted">"Never leave behind"</h2>
    <ul>
      for trouble in ferry.game.puzzle.troubles {
        <li class="poster" class.loose={ferry.phase is :adrift(loose) and loose.has(trouble)}>
          <Portrait trouble={trouble}/>
          <b>{trouble.word}</b>
        </li>
      }
    </ul>
  </section>
}

pub view Portrait(trouble: Trouble) {
  <svg class="portrait" viewBox="-105 -200 210 210" aria-hidden="true">
    <Figure trouble={trouble}/>
  </svg>
}
