// The count of crossings, the words that made them, and the ways to take them back.
import icons { Icon }
import ./ferry
import ./helm

pub view Score() {
  <dl class="score">
    <div>
      <dt>"Crossings"</dt>
      <dd class.over={ferry.game.route.size > ferry.river.par}>{ferry.game.route.size}</dd>
    </div>
    <div><dt>"Par"</dt><dd>{ferry.river.par}</dd></div>
  </dl>
}

// There's a line for each crossing that par allows, to show how many are left.
pub view Logbook() {
  live route = ferry.game.route

  <ol class="logbook" aria-label="Crossings so far">
    for i in 0..max(@route.size, ferry.river.par) {
      is_outward = i % 2 == 0
      <li class.back={not is_outward} class.blank={i >= @route.size} aria-hidden={i >= @route.size}>
        <Icon name={if is_outward { icons.arrow_up } else { icons.arrow_down }}/>
        if @route.get(i) is some(word) { <b>{word}</b> }
      </li>
    }
  </ol>
}

pub view Tool(label: Str, icon: icons.Drawing, is_disabled: Bool = false, on.use) {
  <button
    class="tool"
    disabled={is_disabled}
    on.click={
      helm.focus()
      on.use()
    }
  >
    <Icon name={icon}/>{label}
  </button>
}

pub view Tools() {
  <div class="tools">
    <Tool label="Undo" icon={icons.undo_2} is_disabled={not ferry.can_undo} on.use={ferry.undo()}/>
    <Tool
      label="Restart"
      icon={icons.rotate_ccw}
      is_disabled={ferry.game.route.is_empty()}
      on.use={ferry.restart()}
    />
  </div>
}
