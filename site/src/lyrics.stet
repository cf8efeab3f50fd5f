// The rhyme, with this verse's tune above its syllables.
import icons { Icon }
import ./autoplay
import ./forecast
import ./links
import ./notes
import ./play
import ./rhyme_editor { RhymeEditor }
import ./words

// A longer rhyme is shown a page at a time, so that the words being sung are always in sight.
const rows_on_a_page = 4

live count = play.game.count
live verse = forecast.verse_ahead(@count, autoplay.planned_taps)
live sung = if @count.is_over() { @count.rhyme_length } else { @count.melody.size }
live rows = play.game.rhyme.rows()
live page_count = @rows.size.ceil_div(rows_on_a_page)

// Once the count is over, no row has the next syllable, and the last page stays.
live current_row = @rows.find_where(row => row.has(@sung)) else (@rows.size - 1)
live page = @current_row / rows_on_a_page

live rows_shown: List<List<Int>> =
  @rows[@page * rows_on_a_page..min((@page + 1) * rows_on_a_page, @rows.size)]

pub view Lyrics() {
  var is_editing = false

  live verse_count = @count.ring_size - 1
  live verse_number = min(@count.verses.size + 1, @verse_count)

  fn open_editor() {
    autoplay.stop()
    @is_editing = true
  }

  // A draft is for the ring that it began with. Another ring comes either into this page, or as a
  // new page while the browser keeps this one for Back.
  task close_editor {
    restart on links.is_shared

    loop {
      @is_editing = false
      await Window.wait_for(["pagehide"])
    }
  }

  <section class="card">
    <header>
      <h2>"The rhyme"</h2>
      <span class="progress muted">
        "Verse {@verse_number} of {@verse_count} · {@sung} of {@count.rhyme_length} sung"
      </span>
      <button class="small" on.click={open_editor()}>
        <Icon name={icons.pencil}/>"Change rhyme"
      </button>
    </header>
    for i, row in @rows_shown key i {
      <div class="line">
        for position in row { <Syllable position={position}/> }
      </div>
    }
    if @page_count > 1 {
      <small class="muted">"Page {@page + 1} of {@page_count}"</small>
    }
    if @is_editing { <RhymeEditor on.close={@is_editing = false}/> }
  </section>
}

view Syllable(position: Int) {
  syllable = play.game.rhyme.syllables.get(position) else return
  seat = @verse.melody[position]
  note = play.game.note_of(seat)
  trick = play.tricks.first_where(it => it.verse == @count.verses.size and it.position == position)

  <span
    class="syllable"
    class.sung={position < @sung}
    class.last={position == @count.rhyme_length - 1}
    aria-current={position == @sung}
    style.--hue={notes.hue(note)}
    style.--step={notes.step(note)}
  >
    <span class="staff" aria-hidden="true">
      <span class="bead">{notes.name(note)}</span>
    </span>
    <span class="word">
      {syllable.text} if not syllable.ends_word { "-" }
    </span>
    if trick is some(due) { <span class="mark">{words.label(due.tap)}</span> }
  </span>
}
