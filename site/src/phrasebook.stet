// The part of the word list that the ferryman's bank can spell.
import ./ferry
import ./helm
import ./panel { Panel }

pub view Phrasebook(on.close) {
  live choices = ferry.game.choices()

  fn choose(word: Str) {
    ferry.load_word(word)
    on.close()
    helm.focus_after_dialog()
  }

  <Panel title="Words on this bank" is_wide={true} on.close={on.close()}>
    <p>"The boat will take any of these, but not all of them are safe. Pick one to load it."</p>
    for size in reverse 2..=ferry.game.puzzle.seats {
      words = @choices.filter(word => word.size == size)
      if words.is_empty() { continue }
      <h3>"{size} letters"</h3>
      <div class="words">
        for word in words { <button on.click={choose(word)}>{word}</button> }
      </div>
    }
  </Panel>
}
