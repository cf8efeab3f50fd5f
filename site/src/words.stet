// The sentences that the page says about a game.
import ./game { Game }
import ./notes

pub fn news(game: Game) -> Text {
  if game.count.is_over() {
    return "{game.name_of(game.count.next_singer())} is left singing!"
  }

  if game.count.verses.last() is some(verse) {
    return "{game.name_of(verse.out)} is out, and holds {notes.name(game.note_of(verse.out))}."
  }

  if game.count.has_begun() {
    "Whoever gets the last syllable is out."
  } else {
    "Tap Forward once for each syllable."
  }
}
