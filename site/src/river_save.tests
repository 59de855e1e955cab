test "where a river has two last pars, the one with its added words is read and written" {
  var save = RiverSave { own: Kept { last_par: 17 } }
  expect save.last_par() == 17 and nothing_saved.last_par() is none
  save.added = Added { words: ["RE"], last_par: 13 }
  expect save.last_par() == 13
  if edit save.last_par() is some(par) { par = 11 }
  expect save.added?.last_par == 11 and save.own?.last_par == 17
}
