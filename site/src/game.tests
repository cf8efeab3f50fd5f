fn names(game: Game) -> Text { game.children.map(child => child.label()).join(" ") }

test "the favorite stays with their child when another leaves" {
  var game = Game.first()
  game.set_favorite(2)
  game.remove_child(0)
  expect names(game) == "Bo Cleo Dev Esme Finn Gia" and game.favorite == 1
  game.remove_child(1)
  expect game.favorite is none
}

test "a newcomer takes a look and a note that are free" {
  var game = Game.first()
  game.remove_child(1)
  game.add_child(100)
  game.add_child(101)
  expect names(game) == "Ada Cleo Dev Esme Finn Gia Bo Hugo"
  expect game.note_of(6) == 64 and game.note_of(7) == 79
}

test "a ring has from two to twelve children" {
  var game = Game.first()
  for serial in 100..120 { game.add_child(serial) }
  expect game.children.size == 12
  for _ in 0..20 { game.remove_child(0) }
  expect names(game) == "Kofi Luz"
}

test "nobody joins or leaves in the middle of a count" {
  var game = Game.first()
  _ = game.tap(:forward)
  game.add_child(100)
  game.remove_child(3)
  expect game.children.size == 7 and game.count.melody == [0]
}

test "a blank name falls back on the stock one, and a long one is cut" {
  var game = Game.first()
  game.rename(0, "  ")
  game.rename(1, " Wolfeschlegelsteinhausen")
  expect game.name_of(0) == "Ada" and game.name_of(1) == "Wolfeschlege"
}

fn merged(theirs: Game, before: Game, after: Game) -> Game {
  Game.from(theirs.setup().with_changes(before.setup(), after.setup()))
    else panic("it's not playable")
}

test "a child who is removed in one tab takes only their own crown with them" {
  var before = Game.first()
  before.set_favorite(1)
  var theirs = copy before, after = copy before
  after.remove_child(1)
  expect merged(theirs, before, after).favorite is none
  theirs.rename(0, "Zoë")
  expect merged(theirs, before, after).favorite is none
  theirs.set_favorite(3)
  expect names(merged(theirs, before, after)) == "Zoë Cleo Dev Esme Finn Gia"
  expect merged(theirs, before, after).favorite == 2
}

test "a change to a child who has left in another tab doesn't bring them back" {
  var theirs = Game.first(), after = Game.first()
  theirs.remove_child(0)
  after.rename(0, "Zoë")
  expect merged(theirs, Game.first(), after) == theirs
}

test "two tabs together leave from two to twelve children" {
  var smallest = Game.first(), largest = Game.first(), fewer = Game.first(), more = Game.first()
  for serial in 100..105 {
    smallest.remove_child(2)
    largest.add_child(serial)
  }

  fewer.remove_child(0)
  more.add_child(200)
  expect merged(smallest, Game.first(), fewer) == smallest
  expect merged(largest, Game.first(), more) == largest
}

test "children who were given the same look by hand are told apart" {
  twin = Game.first().children[0]
  before = Game.from(Setup { rhyme: "la", children: [twin, twin] }) else panic("it's playable")
  var theirs = copy before, after = copy before
  theirs.set_favorite(0)
  after.rename(1, "Zoë")
  expect names(merged(theirs, before, after)) == "Ada Zoë"
}
