// A dialog with a title and a way out.
import icons { Icon }
import widgets/dialog
import ./helm

pub view Panel(title: Str, is_wide: Bool = false, on.close, children: view()) {
  fn close() {
    on.close()
    helm.focus_after_dialog()
  }

  <dialog.Dialog class="panel" class.wide={is_wide} aria-label={title} on.close={close()}>
    <header>
      <h2>{title}</h2>
      <button class="ghost icon" aria-label="Close" on.click={close()}>
        <Icon name={icons.x}/>
      </button>
    </header>
    children()
  </dialog.Dialog>
}
