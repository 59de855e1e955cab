// Choosing a river, and seeing how well each has been crossed.
import icons { Icon }
import widgets/dialog
import ./autosave
import ./ferry
import ./harbor
import ./helm
import ./links
import ./maker { Maker }
import ./panel { Panel }
import ./plan { Plan }
import ./posters { Portrait }
import ./progress { most_stars }
import ./remarks { impassable }
import ./rivers { Classic, River }
import ./saves
import ./stars { Stars }

type Showing = game | chart | maker

pub view RiverPicker() {
  var showing = Showing.game

  <button class="picker" aria-label="Choose a river" on.click={@showing = :chart}>
    <span>
      <small>
        match ferry.river {
          :classic(classic) => "River {classic.number()} of {Classic.all.size}"
          :own(_) => "My river"
        }
      </small>
      <b class.capitals={ferry.river is :own(_)}>{ferry.river.title()}</b>
    </span>
    <Icon name={icons.map}/>
  </button>
  if @showing == :chart {
    <Chart on.make={@showing = :maker} on.close={@showing = :game}/>
  }
  if @showing == :maker { <Maker on.close={@showing = :game}/> }
}

view Chart(on.make, on.close) {
  live earned = Classic.all.sum(classic => saves.progress.stars(:classic(classic)))
  live own_rivers = saves.progress.own_rivers()

  // The name of a river that was chosen, and couldn't be crossed.
  var refused: Text? = none

  fn choose(river: River) {
    if harbor.go_to(river) {
      on.close()
      helm.focus_after_dialog()
    } else {
      @refused = river.name()
    }
  }

  <Panel title="Rivers" is_wide={true} on.close={on.close()}>
    <div class="total">
      <p>"You have {@earned} of {Classic.all.size * most_stars} stars."</p>
      <button on.click={on.make()}><Icon name={icons.plus}/>"Make a river"</button>
    </div>
    <div class="rivers">
      for classic in Classic.all {
        <RiverCard
          river={:classic(classic)}
          label="{classic.number()}. {classic.title}"
          id="river-{classic.number()}"
          on.choose={choose(:classic(classic))}
        />
      }
    </div>
    if not @own_rivers.is_empty() {
      <h3>"My rivers"</h3>
      <div class="rivers">
        for i, river in @own_rivers key river.name() {
          <div class="own">
            <RiverCard
              river={river}
              label={river.title()}
              id="own-{i + 1}"
              on.choose={choose(river)}
            />
            if river is :own(plan) { <Errands plan={plan}/> }
            if @refused == river.name() { <p class="alert danger" role="alert">{impassable}</p> }
          </div>
        }
      </div>
    }
  </Panel>
}

// What can be done with one of the player's own rivers, besides crossing it.
view Errands(plan: Plan) {
  <div class="errands">
    <button class="small" aria-label="Copy link to {plan.title()}" on.click={links.copy_link(plan)}>
      "Copy link"
    </button>
    <button class="small" aria-label="Remove {plan.title()}" on.click={remove(plan)}>
      "Remove"
    </button>
  </div>
}

action remove(plan: Plan) {
  skip if running

  is_sure = await dialog.confirm(
    "Remove {plan.title()}?",
    detail: "Its game, its best and any words that you added go with it.",
    accept: "Remove",
    decline: "Keep it",
    is_destructive: true,
  )
  if is_sure { autosave.remove(plan) }
}

view RiverCard(river: River, label: Str, on.choose, ...button) {
  live par = saves.progress.par(river).map(crossings => " · par {crossings}") else ""
  live best = saves.progress.best(river).map(crossings => " · best {crossings}") else ""
  live is_current = river.name() == ferry.river.name()

  <button
    class="plain river-card"
    aria-current={@is_current}
    autofocus={@is_current}
    on.click={on.choose()}
    ...
  >
    <b>{label}</b>
    <span class="troubles">
      for trouble in river.troubles() {
        <span role="img" aria-label={trouble.word}><Portrait trouble={trouble}/></span>
      }
    </span>
    <small>"{river.seats()} seats{@par}{@best}"</small>
    <Stars count={saves.progress.stars(river)}/>
  </button>
}
