// The count of crossings, and the words that made them.
import icons { Icon }
import ./ferry

pub view Score() {
  <dl class="score">
    <div>
      <dt>"Crossings"</dt>
      <dd class.over={ferry.game.route.size > ferry.par}>{ferry.game.route.size}</dd>
    </div>
    <div><dt>"Par"</dt><dd>{ferry.par}</dd></div>
  </dl>
}

// There's a line for each crossing that par allows, to show how many are left.
pub view Logbook() {
  live route = ferry.game.route

  <div class="logbook" follow={@route.size}>
    <ol aria-label="Crossings so far">
      for i, word in @route key i { <Line crossing={i}><b>{word}</b></Line> }
    </ol>
    <ol class="blanks" aria-hidden="true">
      for i in @route.size..ferry.par { <Line crossing={i}/> }
    </ol>
  </div>
}

view Line(crossing: Int, children: view()) {
  live is_outward = crossing % 2 == 0

  <li class.back={not @is_outward}>
    <Icon name={if @is_outward { icons.arrow_up } else { icons.arrow_down }}/>children()
  </li>
}
