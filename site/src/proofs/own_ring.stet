// Why a tab that's up to date saves just what it shows. The page never calls these. Each makes one
// edit to a game and to the saved ring, as edits.stet does, so that the two can be proved to agree.
part of own_ring

pub fn use_rhyme_in_both(edit game: Game, edit own: OwnRing, rhyme: Rhyme) {
  require own.setup() == game.setup()
  claim own.setup() == game.setup()

  game.set_rhyme(rhyme)
  own.use_rhyme(rhyme.source)
}

pub fn rename_in_both(edit game: Game, edit own: OwnRing, seat: Seat, name: Str) {
  require own.setup() == game.setup() and seat < game.children.size
  claim own.setup() == game.setup()

  id = game.children[seat].id()
  game.rename(seat, name)
  own.rename(id, name)
}

pub fn pick_note_in_both(edit game: Game, edit own: OwnRing, seat: Seat, note: Note) {
  require own.setup() == game.setup() and seat < game.children.size
  claim own.setup() == game.setup()

  id = game.children[seat].id()
  game.set_note(seat, note)
  own.pick_note(id, note)
}

pub fn retune_in_both(edit game: Game, edit own: OwnRing, tuning: Tuning) {
  require own.setup() == game.setup()
  claim own.setup() == game.setup()

  game.retune(tuning)
  own.tune_as(game.children)
}

pub fn restore_notes_in_both(edit game: Game, edit own: OwnRing) {
  require own.setup() == game.setup()
  claim own.setup() == game.setup()

  own.restore_notes()
  game.restore_notes(own.kept().notes)
}

pub fn set_favorite_in_both(edit game: Game, edit own: OwnRing, seat: Seat, is_favorite: Bool) {
  require own.setup() == game.setup() and seat < game.children.size
  claim own.setup() == game.setup()

  id = game.children[seat].id()
  game.set_favorite(if is_favorite { seat } else { none })
  own.set_favorite(id, is_favorite)
}

pub fn add_child_in_both(edit game: Game, edit own: OwnRing, serial: Int) {
  require own.setup() == game.setup() and game.seat_of(serial) is none
  claim own.setup() == game.setup()

  seat = game.children.size
  game.add_child(serial)
  if game.children.get(seat) is some(added) { own.add_child(seat, added) }
}

pub fn remove_child_in_both(edit game: Game, edit own: OwnRing, seat: Seat) {
  require own.setup() == game.setup() and seat < game.children.size
  claim own.setup() == game.setup()

  id = game.children[seat].id()
  game.remove_child(seat)
  if game.seat_of(id) is none { own.remove_child(id) }
}
