// A word game about a ferryman. README.md has a map of the files.
import ./chart { RiverPicker }
import ./ferry
import ./helm { Helm }
import ./logbook { Logbook, Score, Tools }
import ./posters { Posters }
import ./scene { Scene }
import ./victory { Victory }

view Page() {
  <main class="light">
    <div class="river">
      <Scene key={ferry.river}/>
      if ferry.is_celebrating { <Victory/> }
    </div>
    <header>
      <h1>"Never Leave " <strong>"WOLF"</strong> " Alone"</h1>
    </header>
    <div class="posted"><Posters/></div>
    <footer><Helm/></footer>
    <aside><RiverPicker/><Score/><Logbook/><Tools/></aside>
  </main>
}
