// The sentences that the page says about a game.
import ./count { Tap }
import ./forecast
import ./game { Game }
import ./notes
import ./rescue { Trick }

pub table label(tap: Tap) -> Str {
  :forward => "Forward"
  :skip    => "Skip"
  :reverse => "Reverse"
}

pub fn news(game: Game) -> Text {
  if game.count.is_over() {
    return "{game.name_of(game.count.next_singer())} is left singing!"
  }

  if game.count.verses.last() is some(verse) {
    return "{game.name_of(verse.out)} is out, and holds {notes.name(game.note_of(verse.out))}."
  }

  if game.count.has_begun() {
    "Whoever gets the last syllable is out."
  } else {
    "Tap Forward once for each syllable."
  }
}

pub fn advice(game: Game) -> Text {
  favorite = game.favorite else return "Pick a favorite, and a flag will show where to start."
  name = game.name_of(favorite)
  start = game.suggested_start() else return "{name} is out. Pick someone else, or start over."
  if game.count.is_over() { return "Your favorite, {name}, has the last note." }

  starter = game.name_of(start)
  step = if game.count.has_begun() { "Go to {starter} next" } else { "Start on {starter}" }
  last = forecast.last_singer(game.count)
  if last == favorite {
    "On course. {step} and keep tapping Forward, and {name} will be left."
  } else {
    "{step} to leave {name} singing. As it stands, {game.name_of(last)} will be left."
  }
}

pub fn instruction(game: Game, trick: Trick) -> Text {
  "{key_and_syllable(game, trick)} {place(trick.verse, trick.position)}"
}

pub fn key_and_syllable(game: Game, trick: Trick) -> Text {
  "{label(trick.tap)} on \"{game.rhyme.syllables[trick.position].text}\""
}

pub fn place(verse: Int, position: Int) -> Text { "(verse {verse + 1}, syllable {position + 1})" }
