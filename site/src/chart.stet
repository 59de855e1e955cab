// Choosing a river, and seeing how well each has been crossed.
import icons { Icon }
import ./ferry
import ./helm
import ./panel { Panel }
import ./posters { Portrait }
import ./progress { most_stars }
import ./rivers { Classic, River }
import ./stars { Stars }

pub view RiverPicker() {
  var is_open = false

  <button class="picker" aria-label="Choose a river" on.click={@is_open = true}>
    <span>
      <small>
        match ferry.river {
          :classic(classic) => "River {classic.number()} of {Classic.all.size}"
          :own(_, _) => "My river"
        }
      </small>
      <b>{ferry.river.title()}</b>
    </span>
    <Icon name={icons.map}/>
  </button>
  if @is_open {
    <Chart on.close={@is_open = false}/>
  }
}

view Chart(on.close) {
  live earned = Classic.all.sum(classic => ferry.progress.stars(:classic(classic)))

  <Panel title="Rivers" is_wide={true} on.close={on.close()}>
    <p class="total">"You have {@earned} of {Classic.all.size * most_stars} stars."</p>
    <div class="rivers">
      for classic in Classic.all {
        <RiverCard
          river={:classic(classic)}
          label="{classic.number()}. {classic.title}"
          id="river-{classic.number()}"
          on.choose={
            _ = ferry.go_to(:classic(classic))
            on.close()
            helm.focus_after_dialog()
          }
        />
      }
    </div>
  </Panel>
}

view RiverCard(river: River, label: Str, on.choose, ...button) {
  live best = ferry.progress.best(river).map(crossings => " · best {crossings}") else ""

  <button
    class="plain river-card"
    aria-current={river == ferry.river}
    autofocus={river == ferry.river}
    on.click={on.choose()}
    ...
  >
    <b>{label}</b>
    <span class="troubles">
      for trouble in river.troubles() { <span><Portrait trouble={trouble}/></span> }
    </span>
    <small>"{river.seats()} seats · par {river.par()}{@best}"</small>
    <Stars count={ferry.progress.stars(river)}/>
  </button>
}
