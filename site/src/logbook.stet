// The count of crossings, and the words that made them.
import icons { Icon }
import ./ferry

pub view Score() {
  <dl class="score">
    <div>
      <dt>"Crossings"</dt>
      <dd class.over={ferry.game.route.size > ferry.river.par}>{ferry.game.route.size}</dd>
    </div>
    <div><dt>"Par"</dt><dd>{ferry.river.par}</dd></div>
  </dl>
}

// There's a line for each crossing that par allows, to show how many are left.
pub view Logbook() {
  live route = ferry.game.route

  <ol class="logbook" aria-label="Crossings so far" follow={@route.size}>
    for i in 0..max(@route.size, ferry.river.par) {
      is_outward = i % 2 == 0
      <li class.back={not is_outward} class.blank={i >= @route.size} aria-hidden={i >= @route.size}>
        <Icon name={if is_outward { icons.arrow_up } else { icons.arrow_down }}/>
        if @route.get(i) is some(word) { <b>{word}</b> }
      </li>
    }
  </ol>
}
