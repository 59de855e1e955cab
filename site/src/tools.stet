// The buttons beside the logbook.
import icons { Icon }
import ./ferry
import ./helm
import ./help { Help }
import ./links
import ./phrasebook { Phrasebook }
import ./posters

pub view Tools() {
  var shows_help = false
  var shows_words = false

  <div class="tools">
    <Tool label="Undo" icon={icons.undo_2} disabled={not ferry.can_undo} on.use={ferry.undo()}/>
    <Tool
      label="Restart"
      icon={icons.rotate_ccw}
      disabled={ferry.game.route.is_empty()}
      on.use={ferry.restart()}
    />
    <Tool label="Hint" icon={icons.lightbulb} disabled={ferry.game.is_won()} on.use={ferry.hint()}/>
    <Tool
      label="Words"
      icon={icons.book_open}
      disabled={ferry.game.is_won()}
      on.use={@shows_words = true}
    />
    <Tool
      label="Lookout"
      icon={icons.binoculars}
      aria-pressed={posters.has_lookout}
      on.use={posters.toggle_lookout()}
    />
    <Tool label="Rules" icon={icons.scroll_text} on.use={@shows_help = true}/>
    if ferry.river is :own(plan) {
      <Tool id="copy-link" label="Copy link" icon={icons.link} on.use={links.copy_link(plan)}/>
    }
  </div>
  if @shows_words { <Phrasebook on.close={@shows_words = false}/> }
  if @shows_help { <Help on.close={@shows_help = false}/> }
}

view Tool(label: Str, icon: icons.Drawing, on.use, ...button) {
  <button
    class="tool"
    on.click={
      helm.focus()
      on.use()
    }
    ...
  >
    <Icon name={icon}/>{label}
  </button>
}
