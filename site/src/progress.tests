import ./trip { Trip }

expect [7, 9, 11, 41].map(crossings => stars_for(crossings, 7)) == [3, 2, 1, 1]

// Wins Wolf's Ford, after rowing one word there and back this many times.
fn win_after(detours: Int) -> Attempt {
  route = "AFT AFT ".repeat(detours) + "AFT AT ABETS AS ALOES SO WORKS"
  Trip.resume(Attempt(:wolfs_ford), route.words().map(word => Text(word))).attempt
}

fn save(edit progress: Progress, attempt: Attempt) {
  progress.record(attempt, progress.route(attempt.river))
}

test "only a win sets a best, and only a better win replaces it" {
  var progress = Progress()
  save(edit progress, Trip.resume(Attempt(:wolfs_ford), ["FLOWS", "SO"]).attempt)
  expect progress.best(:classic(:wolfs_ford)) is none and progress.stars(:classic(:wolfs_ford)) == 0
  save(edit progress, win_after(1))
  save(edit progress, win_after(2))
  expect progress.best(:classic(:wolfs_ford)) == 9
    and progress.best(:classic(:tinder_creek)) is none
  save(edit progress, win_after(0))
  expect progress.best(:classic(:wolfs_ford)) == 7 and progress.stars(:classic(:wolfs_ford)) == 3
}

test "moving on to another river keeps the last one's route and best" {
  var progress = Progress()
  save(edit progress, win_after(1))
  save(edit progress, Attempt(:tinder_creek))
  expect progress.current() == :classic(:tinder_creek)
  expect progress.route(:classic(:wolfs_ford)).size == 9
    and progress.best(:classic(:wolfs_ford)) == 9
}
