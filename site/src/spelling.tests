expect can_spell("FLOWER", "WOLF")
expect not can_spell("LOWER", "WOLF")
expect not can_spell("BEST", "BEES")
expect can_spell("BESET", "BEES")
expect not can_spell("", "A")

expect without("BESET", "BE") == "SET".bytes
expect without("BEES", "BEES").is_empty()

test "the list has words of two to five capitals, in order and once each" {
  words = dictionary()
  expect words.size > 7500
  expect words.all(word => 2 <= word.size <= 5 and word.bytes.all(letter => letter is 'A'..='Z'))
  for i in 1..words.size {
    expect (words[i - 1].size, words[i - 1]) < (words[i].size, words[i])
  }
}

test "the list is the whole of its file" {
  written = word_file.utf8_lossy().lines().filter(line => not line.is_empty())
  is_whole = dictionary().join(" ") == written.join(" ")
  expect is_whole
}

test "everyday words are in the list" {
  expect dictionary().has(each("OF", "BIG", "FROM", "OWLS", "BAKED"))
}
