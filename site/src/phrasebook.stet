// The part of the word list that the ferryman's bank can spell, and a way to add to it.
import ./ferry
import ./helm
import ./panel { Panel }
import ./spelling { shortest_word }

pub view Phrasebook(on.close) {
  live choices = ferry.game.choices()
  live mine = Set.of(ferry.game.puzzle.added)

  fn choose(word: Str) {
    ferry.load_word(word)
    on.close()
    helm.focus_after_dialog()
  }

  <Panel title="Words on this bank" is_wide={true} on.close={on.close()}>
    <AddWord key={ferry.river.name()}/>
    <p>"The boat will take any of these, but not all of them are safe. Pick one to load it."</p>
    for size in reverse shortest_word..=ferry.game.puzzle.seats {
      words = @choices.filter(word => word.size == size)
      if words.is_empty() { continue }
      <h3>"{size} letters"</h3>
      <div class="words">
        for word in words {
          <button on.click={choose(word)}>
            {word}
            if @mine.has(word) { <small class="mine">" mine"</small> }
          </button>
        }
      </div>
    }
  </Panel>
}

view AddWord() {
  var typed = ""
  var refusal: Text? = none
  var news = ""

  fn add() {
    forget_answer()
    added = ferry.add_word(@typed) catch objection {
      @refusal = objection.reason()
      return
    }

    word = added else return
    @typed = ""
    @news = "{word} is added to this river."
  }

  fn forget_answer() { (@refusal, @news) = (none, "") }

  <form on.submit={add()}>
    <label>
      "Add a word"
      <input
        autocapitalize="characters"
        autocomplete="off"
        spellcheck="false"
        aria-invalid={@refusal is not none}
        value={edit @typed}
        on.input={forget_answer()}
      />
    </label>
    <button>"Add"</button>
    if @refusal is some(reason) { <p class="alert danger" role="alert">{reason}</p> }
    <p role="status">{@news}</p>
  </form>
}
