// In the first ring, a child's id is their seat.
import ./game { Game, labels }

// Saves an edit on top of the ring that another tab has saved.
fn after_saving(theirs: Game, change: fn(edit OwnRing)) -> Game {
  var own = OwnRing(theirs.setup(), Kept {})
  change(edit own)
  Game.from(own.setup()) else panic("it's not playable")
}

test "a child who is removed in one tab takes only their own crown with them" {
  var theirs = Game.first()
  theirs.set_favorite(1)
  expect after_saving(theirs, own => own.remove_child(1)).favorite is none
  theirs.rename(0, "Zoë")
  expect after_saving(theirs, own => own.remove_child(1)).favorite is none
  theirs.set_favorite(3)
  saved = after_saving(theirs, own => own.remove_child(1))
  expect labels(saved) == "Zoë Cleo Dev Esme Finn Gia" and saved.favorite == 2
}

test "a change to a child who has left in another tab doesn't bring them back" {
  var theirs = Game.first()
  theirs.remove_child(0)
  expect after_saving(theirs, own => own.rename(0, "Zoë")) == theirs
}

test "two tabs together leave from two to twelve children" {
  var smallest = Game.first(), largest = Game.first(), more = Game.first()
  for serial in 100..105 {
    smallest.remove_child(2)
    largest.add_child(serial)
  }

  more.add_child(200)
  expect after_saving(smallest, own => own.remove_child(0)) == smallest
  expect after_saving(largest, own => own.add_child(7, more.children[7])) == largest
}

test "children who were given the same look by hand are told apart" {
  twin = Game.first().children[0]
  var theirs = Game.from(Setup { rhyme: "la", children: [twin, twin] }) else panic("it's playable")
  theirs.set_favorite(0)
  expect labels(after_saving(theirs, own => own.rename(theirs.children[1].id(), "Zoë")))
    == "Ada Zoë"
}
