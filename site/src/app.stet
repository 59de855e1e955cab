// A word game about a ferryman. README.md has a map of the files.
import ./helm { Helm }
import ./logbook { Logbook, Score, Tools }
import ./posters { Posters }
import ./scene { Scene }

view Page() {
  <main class="light">
    <div class="river"><Scene/></div>
    <header>
      <h1>"Never Leave " <strong>"WOLF"</strong> " Alone"</h1>
    </header>
    <div class="posted"><Posters/></div>
    <footer><Helm/></footer>
    <aside><Score/><Logbook/><Tools/></aside>
  </main>
}
