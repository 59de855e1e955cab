// The bar under the picture, which says what's going on and has the button that rows.
import icons { Icon }
import ./ferry
import ./remarks { remark }

// The main button keeps the focus, so that Enter rows whichever way the word was loaded.
pub fn focus() { Window.focus("row") }

pub view Helm() {
  live is_adrift = ferry.phase is :adrift(_)

  <div class="helm" class.alarm={@is_adrift}>
    <p role="status" class.notice={ferry.notice is not none}>
      {remark(ferry.game, ferry.phase, ferry.notice)}
    </p>
    <button
      id="row"
      class="primary"
      class.ready={@is_adrift or ferry.game.word() is not none}
      autofocus
      on.click={press()}
    >
      if @is_adrift {
        <Icon name={icons.rotate_ccw}/>"Try again"
      } else if ferry.game.side() == :near {
        <Icon name={icons.arrow_up}/>"Row across"
      } else {
        <Icon name={icons.arrow_down}/>"Row back"
      }
    </button>
  </div>
}

// The button does nothing while the boat moves, so a double click can't skip a mishap.
fn press() {
  if ferry.is_under_way { return }
  if ferry.phase is :adrift(_) { ferry.empty_boat() } else { ferry.row() }
}
