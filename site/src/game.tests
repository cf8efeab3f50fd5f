pub fn labels(game: Game) -> Text { game.children.map(child => child.label()).join(" ") }

test "the favorite stays with their child when another leaves" {
  var game = Game.first()
  game.set_favorite(2)
  game.remove_child(0)
  expect labels(game) == "Bo Cleo Dev Esme Finn Gia" and game.favorite == 1
  game.remove_child(1)
  expect game.favorite is none
}

test "a newcomer takes a look and a note that are free" {
  var game = Game.first()
  game.remove_child(1)
  game.add_child(100)
  game.add_child(101)
  expect labels(game) == "Ada Cleo Dev Esme Finn Gia Bo Hugo"
  expect game.note_of(6) == 64 and game.note_of(7) == 79
}

test "a ring has from two to twelve children" {
  var game = Game.first()
  for serial in 100..120 { game.add_child(serial) }
  expect game.children.size == 12
  for _ in 0..20 { game.remove_child(0) }
  expect labels(game) == "Kofi Luz"
}

test "nobody joins or leaves in the middle of a count" {
  var game = Game.first()
  _ = game.tap(:forward)
  game.add_child(100)
  game.remove_child(3)
  expect game.children.size == 7 and game.count.melody == [0]
}

test "a blank name falls back on the stock one, and a long one is cut" {
  var game = Game.first()
  game.rename(0, "  ")
  game.rename(1, " Wolfeschlegelsteinhausen")
  expect game.name_of(0) == "Ada" and game.name_of(1) == "Wolfeschlege"
}
