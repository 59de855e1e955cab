expect brewing([:wolf, :fire], "FLOWER") == [:wolf]
expect brewing([:wolf, :fire], "WIREFOOL") == [:wolf, :fire]
expect brewing([:wolf], "").is_empty()

// Only what's posted can happen.
expect brewing([:fire], "FLOWER").is_empty()

// Repeats count.
expect brewing([:bees, :eel], "BLEST").is_empty()
expect brewing([:bees, :eel], "BELTSE") == [:bees, :eel]

test "each trouble is spelled as it's named" {
  for trouble in Trouble.all { expect trouble.word == trouble.name.upper_ascii() }
}
