// Two octaves of piano keys to pick a note from.
import ./notes { Note }

const all_notes = List.filled_by(notes.highest - notes.lowest + 1, i => Note(notes.lowest + i))

pub view Piano(chosen: Note, on.pick: Note) {
  <div class="piano" role="group" aria-label="Note">
    for note in all_notes {
      <button
        class="plain"
        class.sharp={notes.is_sharp(note)}
        style.--step={notes.step(note)}
        style.--hue={notes.hue(note)}
        aria-label={notes.name(note)}
        aria-pressed={note == chosen}
        on.click={on.pick(note)}
      >
        if not notes.is_sharp(note) { {notes.letter(note)} }
      </button>
    }
  </div>
}
