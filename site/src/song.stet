// The whole song, as a small chart for each verse. Dots are the melody, and bars are the chord.
import ./count { Seat }
import ./notes { Note }
import ./play

live count = play.game.count

// Each syllable is in the middle of its share of the chart's width.
fn x_of(position: Int) -> F64 {
  (4.0 + 172.0 * (F64(position) + 0.5) / F64(@count.rhyme_length)).round_to(1)
}

fn y_of(note: Note) -> F64 { (92.0 - 84.0 * notes.height(note)).round_to(1) }

fn notes_of(seats: [Seat]) -> List<Note> { seats.map(seat => play.game.note_of(seat)) }
fn spelled(tune: [Note]) -> Text { tune.map(note => notes.name(note)).join(" ") }

pub view Song() {
  live chord = notes_of(@count.chord())

  <section class="card song">
    <header>
      <h2>"The song so far"</h2>
      <span class="chord muted">
        if @chord.is_empty() {
          "Each child who goes out adds a note to the chord."
        } else {
          "The chord is {spelled(@chord)}."
        }
      </span>
    </header>
    <ol>
      for index in 0..@count.ring_size - 1 {
        <li class.ahead={index > @chord.size}>
          if @count.verses.get(index) is some(verse) {
            <Chart melody={notes_of(verse.melody)} held={@chord[..index]}/>
            <p>"{index + 1}. {play.game.name_of(verse.out)} is out"</p>
          } else if index == @chord.size {
            <Chart melody={notes_of(@count.melody)} held={@chord}/>
            <p>"{index + 1}. Now singing"</p>
          } else {
            <Chart melody={[]} held={[]}/>
            <p>"{index + 1}."</p>
          }
        </li>
      }
    </ol>
  </section>
}

view Chart(melody: [Note], held: [Note]) {
  live radius = min(4.0, 1.0 + 60.0 / F64(@count.rhyme_length))
  live line = List.filled_by(melody.size, i => "{x_of(i)},{y_of(melody[i])}").join(" ")
  live chord = if held.is_empty() { "" } else { ", over {spelled(held)}" }
  live tune = if melody.is_empty() { "Not sung yet" } else { spelled(melody) }

  <svg viewBox="0 0 180 100" role="img" aria-label="{@tune}{@chord}">
    for i, note in held key i {
      <line class="held" style.--hue={notes.hue(note)} x2="180" y1={y_of(note)} y2={y_of(note)}/>
    }
    <polyline points={@line}/>
    for i, note in melody key i {
      <circle
        class.last={i == @count.rhyme_length - 1}
        style.--hue={notes.hue(note)}
        cx={x_of(i)}
        cy={y_of(note)}
        r={@radius}
      />
    }
  </svg>
}
