import ./attempt { Attempt }
import ./rivers { River }

test "a drawn river can be crossed, has a first word that's a mishap, and isn't drawn again" {
  set_time_limit(120s)

  // With one seed throughout, each draw has to pass over all those before it.
  var progress = Progress()
  for count in 1..=20 {
    start = Attempt.open(River.of(draw(7, progress)), []) else panic("it can't be crossed")
    expect start.game.choices().any(word => {
      var attempt = copy start
      attempt.load_word(word) and attempt.row() is :trouble(_)
    })

    progress.keep(start)
    expect progress.own_rivers().size == count
  }
}
