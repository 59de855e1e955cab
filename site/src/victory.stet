// The card that stands on the empty near bank once everything is across.
import ./ferry
import ./helm
import ./progress { stars_for }
import ./stars { Stars }

pub view Victory() {
  live crossings = ferry.game.route.size
  live extra = @crossings - ferry.par

  <section class="victory" aria-label="Result">
    <Stars count={stars_for(@crossings, ferry.par)}/>
    <h2>"Across in {@crossings}"</h2>
    if @extra == 0 {
      <p>"That’s par. Nobody could do it in fewer."</p>
    } else {
      <p>"That’s {@extra} over par. It can be done in {ferry.par}."</p>
    }
    <button
      on.click={
        helm.focus()
        ferry.restart()
      }
    >
      if @extra == 0 { "Cross it again" } else { "Try for par" }
    </button>
  </section>
}
