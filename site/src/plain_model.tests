// Plays the page beside a plain model of the rules, and compares the two after every move. The
// model shares only the word list and the tables of rivers and troubles with the page.
import random
import test_tabs { BrowserTab, css, open_tab, wait }
import ./player { add_word, choose_river, log, my_words, picture, score, type_word }
import ./rivers { Classic }
import ./spelling { dictionary }

with test_tabs

data Model {
  river: Classic,
  routes: Map<Classic, List<Text>> = Map(),
  added: Map<Classic, List<Text>> = Map(),
  // The routes that Undo goes back to.
  earlier: List<List<Text>> = [],
}

// Takes a word's letters out of a bank, or returns none if one of them isn't there.
fn minus(bank: [u8], word: Str) -> List<u8>? {
  var left = bank.list()
  for letter in word.bytes { left.remove(try left.find(letter)) }
  left
}

fn Model.route(self) -> List<Text> { @routes.get(@river) else [] }

fn Model.mine(self) -> List<Text> { @added.get(@river) else [] }

// The letters on the ferryman's bank, and those on the other.
fn Model.banks(self) -> (List<u8>, List<u8>) {
  var here = @river.cargo.replace(" ", "").into_bytes(), there = List<u8>()
  for word in @route() {
    (here, there) = (there + word.bytes, minus(here, word) else panic("{word} wasn't there"))
  }

  (here, there)
}

fn Model.troubles_in(self, bank: [u8]) -> List<Text> {
  @river.troubles.map(trouble => Text(trouble.word)).filter(word => minus(bank, word) is not none)
}

// The fewest crossings possible, found by trying every word from every bank that can be reached.
fn Model.solve(self, words: [Text]) -> Int {
  cargo = @river.cargo.replace(" ", "").bytes.sorted()
  usable = words.filter(word => word.size <= @river.seats and minus(cargo, word) is not none)
  loads = Set.of(usable.map(word => word.bytes.sorted().utf8_lossy()))

  // Each is what the ferryman could have on his bank after this many crossings.
  var banks = Set.of([cargo]), crossings = 0
  while crossings % 2 == 0 or not banks.has(cargo) {
    var next = Set<List<u8>>()
    for bank in banks {
      for load in loads {
        left = minus(bank, load) else continue
        if @troubles_in(left).is_empty() {
          next.add(minus(cargo, left.utf8_lossy()) else panic("it's cargo"))
        }
      }
    }

    (banks, crossings) = (next, crossings + 1)
  }

  crossings
}

fn Model.go_on(edit self, route: List<Text>) {
  @earlier.push(@route())
  @routes[@river] = route
}

// A river that's opened, or reloaded, can be undone a crossing at a time.
fn Model.open(edit self, river: Classic) {
  @river = river
  route = @route()
  @earlier = List.filled_by(route.size, size => route[..size].list())
}

fn expect_to_show(tab: BrowserTab, model: Model, aboard: Str = "") {
  (bank, there) = model.banks()
  here = minus(bank, aboard) else panic("{aboard} wasn't there")
  (far, near) = if model.route().size % 2 == 0 { (there, here) } else { (here, there) }
  expect picture(tab).split('|').map(part => part.bytes.sorted())
    == [far.sorted(), aboard.bytes.sorted(), near.sorted()]
  expect labeled(tab, "far bank") == far.sorted() and labeled(tab, "near bank") == near.sorted()

  expect log(tab) == model.route().join(" ")
  expect score(tab) == ["{model.route().size}", "{model.river.par}"]
  expect tab.texts(css(".poster")) == model.river.troubles.map(trouble => Text(trouble.word))
  expect tab.texts(css(".threat")) == model.troubles_in(here)
  expect tab.count(css(".seat")) == model.river.seats and tab.count(css(".apparition")) == 0
  expect tab.is_disabled("Undo") == model.earlier.is_empty()
}

// The letters that a screen reader is told are in this place.
fn labeled(tab: BrowserTab, place: Str) -> List<u8> {
  tab.texts(css(".tile[aria-label$='{place}']")).join("").bytes.sorted()
}

fn try_word(tab: BrowserTab, edit model: Model, word: Str) {
  type_word(tab, word)
  expect_to_show(tab, model, aboard: word)
  tab.press("enter")
  wait(2s)

  troubles = model.troubles_in(minus(model.banks().0, word) else panic("{word} wasn't there"))
  if troubles.is_empty() {
    model.go_on(model.route() + [word])
  } else {
    expect tab.name_of(css(".apparition")) == "{troubles[0]} appears"
    expect tab.texts(css(".loose")) == troubles
    tab.click("Try again")
  }
}

type Move = word | new_word | undo | restart | reload | next_door

// Every kind of move is made on every river, in a shuffled order and among many crossings.
test "the page agrees with a plain model of the rules" {
  set_time_limit(5m)
  first = each(0..Classic.all.size)
  var rng = random.new(first), model = Model { river: Classic.all[first] }
  var moves = List.filled(8, Move.word) + [:new_word, :undo, :undo, :restart, :reload, :next_door]
  rng.shuffle(edit moves)

  words = dictionary()
  tab = open_tab("/")
  tab.click("Lookout")
  choose_river(tab, first + 1)
  for move in moves {
    match move {
      :word => {
        here = model.banks().0
        choices = (words + model.mine()).filter(
          word => word.size <= model.river.seats and minus(here, word) is not none
        )
        try_word(tab, edit model, choices[rng.below(choices.size)])
      }
      :new_word => {
        here = model.banks().0
        pairs = here.flat_map(a => here.map(b => [a, b].utf8_lossy()))
        word = rng.choice(pairs.filter(it => minus(here, it) is not none and not words.has(it)))
          else panic("every pair is a word")
        add_word(tab, word)
        keeps_par = model.solve(words + model.mine() + [word]) == model.river.par
        expect my_words(tab).has(word) == keeps_par
        if keeps_par {
          model.added[model.river] = model.mine() + [word]
          expect_to_show(tab, model)
          try_word(tab, edit model, word)
        }
      }
      :undo => {
        tab.press("ctrl+z")
        if model.earlier.pop() is some(route) { model.routes[model.river] = route }
      }
      :restart => if not model.route().is_empty() {
        tab.click("Restart")
        model.go_on([])
      }
      :reload => {
        tab.reload()
        model.open(model.river)
      }
      :next_door => for number in [(first + 1) % Classic.all.size, first] {
        choose_river(tab, number + 1)
        model.open(Classic.all[number])
        expect_to_show(tab, model)
      }
    }

    expect_to_show(tab, model)
  }
}
