// A word game about a ferryman. README.md has a map of the files.
import icons { Icon }
import widgets/dialog
import widgets/toasts
import ./chart { RiverPicker }
import ./ferry
import ./helm { Helm }
import ./keys
import ./links { LinkPanels }
import ./logbook { Logbook, Score }
import ./posters { Posters }
import ./scene { Scene }
import ./sound
import ./tools { Tools }
import ./victory { Victory }

view Page() {
  <main class="light" on.keydown={keys.press(event)}>
    <div class="river">
      <Scene key={ferry.river.name()}/>
      if ferry.is_celebrating { <Victory/> }
    </div>
    <header>
      <h1><span>"Never Leave "</span><span><strong>"WOLF"</strong> " Alone"</span></h1>
      <button
        class="ghost icon"
        aria-label="Mute"
        aria-pressed={sound.is_muted}
        on.click={sound.toggle()}
      >
        <Icon name={if sound.is_muted { icons.volume_x } else { icons.volume_2 }}/>
      </button>
    </header>
    <div class="posted"><Posters/></div>
    <footer><Helm/></footer>
    <aside><RiverPicker/><Score/><Logbook/><Tools/></aside>
    <LinkPanels/>
    <dialog.ConfirmDialog/>
    <toasts.ToastList/>
  </main>
}
