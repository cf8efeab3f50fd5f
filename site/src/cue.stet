// The next syllable and the next trick, beside the keys, for a screen that's too narrow to have the
// rhyme and the advice there.
import ./play
import ./words

live count = play.game.count

pub view Cue() {
  <div class="cue">
    if not @count.is_over() {
      <p class="upcoming">
        <span>"Next: " <b>{play.game.rhyme.syllables[@count.melody.size].text}</b></span>
        <small>{words.place(@count.verses.size, @count.melody.size)}</small>
      </p>
    }
    if play.tricks.first() is some(trick) {
      <p class="trick">
        <span>{words.key_and_syllable(play.game, trick)}</span>
        <small>{words.place(trick.verse, trick.position)}</small>
      </p>
    } else if not play.rescue.is_empty() {
      <p class="muted">"On course, with no tricks needed."</p>
    }
  </div>
}
