// The troubles that are posted for this river.
import storage
import ./ferry
import ./mishap { Figure }
import ./plot { Plot }
import ./trouble { Trouble }

// A lookout marks the letters of each trouble that the ferryman is about to leave behind.
live lookout = storage.slot("lookout", false)
pub live has_lookout = @lookout.value

pub fn toggle_lookout() { @lookout.set(not @has_lookout) }

// The most letters that a small phone has room for across the posters, in their usual type.
const room_for_letters = 18

pub view Posters() {
  live letters = ferry.game.puzzle.troubles.sum(trouble => trouble.word.size)

  <section aria-labelledby="posted">
    <h2 id="posted">"Never leave behind"</h2>
    <ul class.crowded={@letters > room_for_letters}>
      for trouble in ferry.game.puzzle.troubles { <Poster trouble={trouble}/> }
    </ul>
    if @has_lookout {
      <p>"Red letters are the ones that you’d leave on this bank."</p>
    }
  </section>
}

view Poster(trouble: Trouble) {
  live plot = Plot.of(ferry.game.puzzle, ferry.game.here, trouble)
  live is_watched = @has_lookout and not ferry.game.is_won()
  live is_threat = @is_watched and @plot.missing() == 0

  <li
    class="poster"
    class.threat={@is_threat}
    class.loose={ferry.is_in_trouble and ferry.phase is :adrift(loose) and loose.has(trouble)}
    aria-label={
      if @is_threat { "{trouble.word}, which would be left behind" } else { "{trouble.word}" }
    }
  >
    <Portrait trouble={trouble}/>
    <b>
      for i, slot in @plot.slots key i {
        <span class.spotted={@is_watched and slot is not none}>{Char(trouble.word[i])}</span>
      }
    </b>
  </li>
}

pub view Portrait(trouble: Trouble) {
  <svg class="portrait" viewBox="-105 -200 210 210" aria-hidden="true">
    <Figure trouble={trouble}/>
  </svg>
}
