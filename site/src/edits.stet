// The edits that a player can make to the rhyme, the ring and the favorite. Each is made to this
// tab's game, and to the saved ring, which may have other tabs' edits too. It's saved even if it
// changes nothing in this tab, so that the later of two tabs' choices wins.
//
// A new edit needs a function here, a method of OwnRing, and its lines in app.stet's claims.
import ./count { Seat }
import ./notes { Note, Tuning }
import ./play
import ./rhyme { Rhyme }
import ./saving

pub fn use_rhyme(rhyme: Rhyme) {
  play.set_rhyme(rhyme)
  saving.save(own => own.use_rhyme(rhyme.source))
}

pub fn rename(name: Str) {
  id = id_at(play.selected)
  play.rename(name)
  saving.save(own => own.rename(id, name))
}

pub fn pick_note(note: Note) {
  id = id_at(play.selected)
  play.set_note(note)
  saving.save(own => own.pick_note(id, note))
}

pub fn retune(tuning: Tuning) {
  play.retune(tuning)
  tuned = play.game.children
  saving.save(own => own.tune_as(tuned))
}

// Saving comes first, since it may find that another tab has kept newer notes.
pub fn restore_notes() {
  saving.save(own => own.restore_notes())
  play.restore_notes(saving.kept.notes)
}

pub fn set_favorite(seat: Seat, is_favorite: Bool) {
  id = id_at(seat)
  play.set_favorite(if is_favorite { seat } else { none })
  saving.save(own => own.set_favorite(id, is_favorite))
}

pub fn add_child() {
  seat = play.game.children.size
  play.add_child()
  added = play.game.children.get(seat) else return
  saving.save(own => own.add_child(seat, added))
}

pub fn remove_child() {
  id = id_at(play.selected)
  play.remove_child()
  if play.game.seat_of(id) is none { saving.save(own => own.remove_child(id)) }
}

fn id_at(seat: Seat) -> Int { play.game.children[seat].id() }
