// A word game about a ferryman. README.md has a map of the files.
import ./chart { RiverPicker }
import ./ferry
import ./helm { Helm }
import ./keys
import ./logbook { Logbook, Score }
import ./posters { Posters }
import ./scene { Scene }
import ./tools { Tools }
import ./victory { Victory }

view Page() {
  <main class="light" on.keydown={keys.press(event)}>
    <div class="river">
      <Scene key={ferry.river}/>
      if ferry.is_celebrating { <Victory/> }
    </div>
    <header>
      <h1>"Never Leave " <strong>"WOLF"</strong> " Alone"</h1>
    </header>
    <div class="posted"><Posters/></div>
    <footer><Helm/></footer>
    <aside><RiverPicker/><Score/><Logbook/><Tools/></aside>
  </main>
}
