expect [7, 9, 11, 41].map(crossings => stars_for(crossings, 7)) == [3, 2, 1, 1]

test "only a win sets a best, and a worse win doesn't replace it" {
  var progress = Progress {}
  progress.record(:tinder_creek, ["A", "B"], false)
  expect progress.best(:tinder_creek) is none and progress.stars(:tinder_creek) == 0
  progress.record(:tinder_creek, List.filled(9, Text("A")), true)
  progress.record(:tinder_creek, List.filled(11, Text("A")), true)
  expect progress.best(:tinder_creek) == 9 and progress.best(:wolfs_ford) is none
  expect progress.current() == :tinder_creek
}
