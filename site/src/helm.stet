// The bar under the picture, which says what's going on and has the main button.
import browser
import icons { Icon }
import ./ferry
import ./harbor
import ./remarks { remark }

// What the main button will do.
table Order  | label: Str   | icon: icons.Drawing {
  row_across | "Row across" | icons.arrow_up
  row_back   | "Row back"   | icons.arrow_down
  try_again  | "Try again"  | icons.rotate_ccw
  next_river | "Next river" | icons.arrow_right
}

live order: Order = if ferry.is_in_trouble {
  :try_again
} else if ferry.game.is_won() {
  :next_river
} else if ferry.game.side() == :near {
  :row_across
} else {
  :row_back
}

pub view Helm() {
  live is_ready = not ferry.is_under_way and (ferry.game.is_won() or ferry.game.word() is not none)

  <div class="helm" class.alarm={ferry.is_in_trouble}>
    <p role="status" class.notice={ferry.notice is some(notice) and notice is not :hint(_, _)}>
      {remark(ferry.game, ferry.phase, ferry.is_under_way, ferry.notice)}
    </p>
    <button id="row" class="primary" class.ready={@is_ready} on.mount={focus()} on.click={press()}>
      <Icon name={@order.icon}/>{@order.label}
    </button>
  </div>
}

// The button does nothing while the boat moves, so a double click can't skip a mishap or a win.
pub fn press() {
  if ferry.is_under_way { return }
  match @order {
    :row_across | :row_back => ferry.row()
    :try_again => ferry.empty_boat()
    :next_river => harbor.go_on()
  }
}

// The main button keeps the focus, so that Enter rows whichever way the word was loaded.
// With larger type it may be out of sight, and the page mustn't jump to it at every tap.
pub fn focus() {
  document.get_element_by_id("row")?.as<HTMLElement>()?.focus(prevent_scroll: true)
}

// A dialog that closes gives the focus back to whatever opened it, so this waits for that.
pub action focus_after_dialog() {
  restart if running

  await next_draw()
  focus()
}
