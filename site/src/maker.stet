// The form for making a river.
import ./background
import ./harbor
import ./helm
import ./panel { Panel }
import ./plan { Entries, fewest_seats, most_seats, most_troubles, offered }
import ./posters { Portrait }
import ./saves
import ./surprise
import ./trouble { Trouble }

pub view Maker(on.close) {
  var letters = ""
  var seats = most_seats
  var ticked: List<Trouble> = []
  var refusal: Text? = none
  live choices = offered(@letters)

  // A tick outlasts a slip in typing, but only counts while its trouble is offered.
  live picked = @choices.filter(trouble => @ticked.has(trouble))

  action launch() {
    skip if running

    @refusal = none
    troubles = @picked.map(trouble => Text(trouble.word))
    entries = Entries { letters: @letters, seats: @seats, troubles }
    await harbor.launch(entries) catch harbor.Refusal(why) {
      @refusal = why.reason()
      return
    }

    helm.focus_after_dialog()
    await on.close()
  }

  action fill_in() {
    skip if running

    launch.stop()
    @refusal = none
    (seed, progress) = (Random.below(1 << 48), copy saves.progress)
    drawn = await background.run(() => surprise.draw(seed, progress))
    (@letters, @seats, @ticked) = (drawn.title(), drawn.seats, copy drawn.troubles)
  }

  // What was being solved, or was refused, is no longer what the form shows.
  fn start_over() {
    launch.stop()
    fill_in.stop()
    @refusal = none
  }

  // An action would outlast its view.
  fn close() {
    start_over()
    on.close()
  }

  fn tick(trouble: Trouble, is_ticked: Bool) {
    @ticked.retain(other => other != trouble)
    if is_ticked { @ticked.push(trouble) }
  }

  <Panel title="Make a river" on.close={close()}>
    <form on.submit={launch()} on.input={start_over()}>
      <label>
        "Letters"
        <input
          class="letters"
          aria-describedby="about-letters"
          autocapitalize="characters"
          autocomplete="off"
          spellcheck="false"
          autofocus
          value={edit @letters}
        />
      </label>
      <small id="about-letters">
        "Twelve, from A to Z. Two groups of four to eight make the two rows."
      </small>
      <fieldset>
        <legend>"Boat"</legend>
        <div class="choices">
          for count in fewest_seats..=most_seats {
            <label>
              <input
                type="radio"
                name="seats"
                checked={@seats == count}
                on.change={@seats = count}
              />
              "{count} seats"
            </label>
          }
        </div>
      </fieldset>
      <fieldset>
        <legend>"Troubles, 1 to {most_troubles}"</legend>
        <div class="choices offered">
          for trouble in @choices {
            <label>
              <input
                type="checkbox"
                checked={@picked.has(trouble)}
                on.change={tick(trouble, checked)}
              />
              <span class="likeness"><Portrait trouble={trouble}/></span>
              {trouble.word}
            </label>
          }
        </div>
        if @choices.is_empty() {
          <small>"Those that your letters can spell will show here."</small>
        }
      </fieldset>
      <footer>
        if @refusal is some(reason) { <p class="alert danger" role="alert">{reason}</p> }
        <p role="status">
          if launch.running { "Solving the river…" }
          if fill_in.running { "Finding a river…" }
        </p>
        <button type="button" on.click={fill_in()}>"Surprise me"</button>
        <button class="primary" disabled={fill_in.running}>"Launch"</button>
      </footer>
    </form>
  </Panel>
}
