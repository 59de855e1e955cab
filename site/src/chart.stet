// Choosing a river, and seeing how well each has been crossed.
import icons { Icon }
import ./ferry
import ./helm
import ./panel { Panel }
import ./posters { Portrait }
import ./progress { most_stars }
import ./rivers { River }
import ./stars { Stars }

pub view RiverPicker() {
  var is_open = false

  <button class="picker" aria-label="Choose a river" on.click={@is_open = true}>
    <span>
      <small>"River {ferry.river.number()} of {River.all.size}"</small><b>{ferry.river.title}</b>
    </span>
    <Icon name={icons.map}/>
  </button>
  if @is_open {
    <Chart on.close={@is_open = false}/>
  }
}

view Chart(on.close) {
  live earned = River.all.sum(river => ferry.progress.stars(river))

  <Panel title="Rivers" is_wide={true} on.close={on.close()}>
    <p class="total">"You have {@earned} of {River.all.size * most_stars} stars."</p>
    <div class="rivers">
      for river in River.all {
        <RiverCard
          river={river}
          on.choose={
            ferry.go_to(river)
            on.close()
            helm.focus_after_dialog()
          }
        />
      }
    </div>
  </Panel>
}

view RiverCard(river: River, on.choose) {
  live best = ferry.progress.best(river).map(crossings => " · best {crossings}") else ""

  <button
    class="plain river-card"
    id="river-{river.number()}"
    aria-current={river == ferry.river}
    autofocus={river == ferry.river}
    on.click={on.choose()}
  >
    <b>"{river.number()}. {river.title}"</b>
    <span class="troubles">
      for trouble in river.troubles { <span><Portrait trouble={trouble}/></span> }
    </span>
    <small>"{river.seats} seats · par {river.par}{@best}"</small>
    <Stars count={ferry.progress.stars(river)}/>
  </button>
}
